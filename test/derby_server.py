# Starts the built server for a script, and calls it as the page would.
import contextlib
import http.client
import json
import os
import re
import subprocess
import time
from decimal import Decimal

PASSWORD = "a-long-password"


class Client:
    cookie = ""

    def call(self, export, status=200, **arguments):
        connection = http.client.HTTPConnection("127.0.0.1", int(os.environ["PORT"]), timeout=30)
        headers = {"content-type": "application/json", "cookie": self.cookie}
        start = time.monotonic()
        connection.request("POST", f"/_calls/{export}", json.dumps(arguments, default=float), headers)
        reply = connection.getresponse()
        body = reply.read()
        self.seconds = time.monotonic() - start
        assert reply.status == status, (export, arguments, reply.status, body)
        if cookies := reply.headers.get_all("set-cookie"):
            self.cookie = "; ".join(cookie.split(";")[0] for cookie in cookies)
        return json.loads(body, parse_float=Decimal)

    def download(self, path):
        connection = http.client.HTTPConnection("127.0.0.1", int(os.environ["PORT"]), timeout=30)
        connection.request("GET", path, headers={"cookie": self.cookie})
        reply = connection.getresponse()
        assert reply.status == 200, (path, reply.status)
        return reply.read().decode("utf-8-sig")


def wait_for_log(pattern):
    for _ in range(3000):
        with open("server.log") as log:
            if found := re.search(pattern, log.read(), re.S):
                return found
        time.sleep(0.01)
    raise TimeoutError(pattern)


def sign_in(name):
    client = Client()
    client.call("account/sign_in", email=f"{name}@example.com", password=PASSWORD)
    return client


def admin():
    return sign_in("admin")


def join(number):
    client, email = Client(), f"angler-{number}@example.com"
    details = {"name": f"Angler {number}", "email": email, "password": PASSWORD}
    client.call("account/join", **details)
    code = wait_for_log(re.escape(email) + r".*?mail: +(\w+-\w+-\w+)\n")[1]
    client.call("account/join", **details, code=code)
    return client


@contextlib.contextmanager
def running():
    settings = {"ADMIN_EMAIL": "admin@example.com", "ADMIN_PASSWORD": PASSWORD, "SMTP": "log"}
    with open("server.log", "w") as output:
        server = subprocess.Popen([os.environ["PROGRAM"]], env=os.environ | settings, stdout=output, stderr=output)
    try:
        wait_for_log(r"ready \d+")
        yield
    finally:
        server.terminate()
        server.wait()
