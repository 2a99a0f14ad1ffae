#!/usr/bin/env python3
# Plays a large derby on the built server, and checks its standings and targets against a plain
# model that shares no code with it. It also fails if a screen's query takes over two seconds.
import http.client
import itertools
import json
import os
import random
import re
import subprocess
import time
from datetime import datetime, timedelta, timezone
from fractions import Fraction

ANGLERS, CATCHES_EACH = 100, 30
PASSWORD = "a-long-password"
SIZES = {"Bass": (12, 22), "Pike": (22, 40), "Perch": (7, 13.5), "Trout": (10, 23)}


class Client:
    cookie = ""

    def call(self, export, **arguments):
        connection = http.client.HTTPConnection("127.0.0.1", int(os.environ["PORT"]), timeout=30)
        headers = {"content-type": "application/json", "cookie": self.cookie}
        connection.request("POST", f"/_calls/{export}", json.dumps(arguments), headers)
        reply = connection.getresponse()
        body = reply.read()
        assert reply.status == 200, (export, reply.status, body)
        if cookies := reply.headers.get_all("set-cookie"):
            self.cookie = "; ".join(cookie.split(";")[0] for cookie in cookies)
        return json.loads(body)


def wait_for_log(pattern):
    for _ in range(3000):
        with open("server.log") as log:
            if found := re.search(pattern, log.read(), re.S):
                return found
        time.sleep(0.01)
    raise TimeoutError(pattern)


def join(number):
    client, email = Client(), f"angler-{number}@example.com"
    details = {"name": f"Angler {number}", "email": email, "password": PASSWORD}
    client.call("account/join", **details)
    code = wait_for_log(re.escape(email) + r".*?mail: +(\w+-\w+-\w+)\n")[1]
    client.call("account/join", **details, code=code)
    return client


def hours_from_now(hours):
    return (datetime.now(timezone.utc) + timedelta(hours=hours)).strftime("%Y-%m-%dT%H:%M:%SZ")


def set_up_derby():
    organizer = Client()
    organizer.call("account/sign_in", email="admin@example.com", password=PASSWORD)
    details = {"name": "Open", "water": "Lake", "starts": hours_from_now(-2), "ends": hours_from_now(2)}
    derby_id = organizer.call("setup/create", details=details)
    for name, (minimum, trophy) in SIZES.items():
        sizes = {"minimum": minimum, "trophy": trophy}
        organizer.call("species/add", derby_id=derby_id, details={"name": name, "sizes": sizes})
    listed = organizer.call("derbies/one", id=derby_id)["species"]
    return derby_id, {species["details"]["name"]: species["id"] for species in listed}


def points(name, length):
    return int(Fraction(length) / Fraction(SIZES[name][1]) * 10_000 + Fraction(1, 2))


def best_total(fish):
    """Tries each way of taking up to two of every species."""
    scores = [
        sorted((points(name, length) for kind, length in fish if kind == name and length >= minimum), reverse=True)
        for name, (minimum, _) in SIZES.items()
    ]
    return max(
        sum(sum(ranked[:count]) for ranked, count in zip(scores, counts))
        for counts in itertools.product(range(3), repeat=len(SIZES))
        if sum(counts) <= 5
    )


def fish_all_day(angler, partner, partner_id, derby_id, species_ids):
    """Returns the fish that were vouched for."""
    vouched = []
    for _ in range(CATCHES_EACH):
        name = random.choice(list(SIZES))
        minimum, trophy = SIZES[name]
        length = random.randint(int(minimum * 3), int(trophy * 4.2)) / 4
        report = {"species_id": species_ids[name], "length": length, "caught_at": hours_from_now(-1), "partner_id": partner_id}
        catch_id = angler.call("catches/log", derby_id=derby_id, report=report)
        if length >= minimum and random.random() < 0.7:
            partner.call("vouching/answer", derby_id=derby_id, id=catch_id, seen=report, answer="vouched")
            vouched.append((name, length))
    return vouched


def timed(client, export, **arguments):
    start = time.monotonic()
    result = client.call(export, **arguments)
    seconds = time.monotonic() - start
    print(f"{export}: {seconds * 1000:.0f} ms")
    assert seconds < 2, export
    return result


def play():
    derby_id, species_ids = set_up_derby()
    anglers = [join(number) for number in range(ANGLERS)]
    for angler in anglers:
        angler.call("entries/enter", derby_id=derby_id)
    ids = [angler.call("derbies/one", id=derby_id)["my_id"] for angler in anglers]
    vouched = {
        ids[i]: fish_all_day(anglers[i], anglers[i ^ 1], ids[i ^ 1], derby_id, species_ids)
        for i in range(ANGLERS)
    }

    totals = {angler_id: best_total(fish) for angler_id, fish in vouched.items()}
    standings = timed(anglers[0], "standings/all", derby_id=derby_id)
    assert {row["angler"]["id"]: row["total"] for row in standings} == totals
    assert [row["total"] for row in standings] == sorted(totals.values(), reverse=True)
    assert len(timed(anglers[0], "logbook/all", derby_id=derby_id)) == ANGLERS * CATCHES_EACH
    timed(anglers[0], "anglers/one", derby_id=derby_id, angler_id=ids[0])

    for angler_id, fish in vouched.items():
        targets = anglers[0].call("anglers/one", derby_id=derby_id, angler_id=angler_id)["targets"]
        assert len(targets) == len(SIZES)
        for target in targets:
            name, shortest = target["species"]["name"], float(target["shortest"])
            assert best_total(fish + [(name, shortest)]) == totals[angler_id] + target["adds"] > totals[angler_id]
            assert best_total(fish + [(name, shortest - 0.25)]) == totals[angler_id]


random.seed(5)
settings = {"ADMIN_EMAIL": "admin@example.com", "ADMIN_PASSWORD": PASSWORD, "SMTP": "log"}
with open("server.log", "w") as output:
    server = subprocess.Popen([os.environ["PROGRAM"]], env=os.environ | settings, stdout=output, stderr=output)
try:
    wait_for_log(r"ready \d+")
    play()
finally:
    server.terminate()
    server.wait()
