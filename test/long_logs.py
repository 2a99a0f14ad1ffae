#!/usr/bin/env python3
# Has 20 anglers each log as many fish as they may on the built server, in teams of four, and all name
# one partner. It then calls every query, as an angler, as that partner and as an organizer, and
# fails if one takes over two seconds. One that reads an angler's log again for each of their fish
# takes several times that. Last, the partner vouches for all 19,000 that wait, in one call.
import re
from concurrent.futures import ThreadPoolExecutor
from pathlib import Path

import derby_server
from derby_model import Species, Team
from derby_play import FORBIDDEN, INVALID, OK, Play, minutes_from_start, same

ANGLERS, CATCHES_EACH = 20, 1_000


def queries():
    """Reads them from the source, so that one that's added later is timed too."""
    for file in sorted((Path(__file__).parent.parent / "src").glob("*.stet")):
        for name, parameters in re.findall(r"^export query (\w+)\((.*?)\)", file.read_text(), re.M | re.S):
            types = dict(re.findall(r"(\w+): (\w+)", parameters))
            sent = [parameter for parameter in types if types[parameter] not in ("User", "Staff", "State", "Now")]
            yield f"{file.stem}/{name}", sent, "Staff" in types.values()


with derby_server.running():
    clients = [derby_server.join(number) for number in range(1 + ANGLERS)]
    play = Play(derby_server.admin(), clients, "quarter_inch", [Species("Bass", 1200, 2200)])
    partner_id, *angler_ids = play.clients
    partner, angler = play.clients[partner_id], play.clients[angler_ids[0]]
    [species_id] = play.model.species
    bass = {"species_id": species_id, "length": 15, "caught_at": minutes_from_start(-5), "partner_id": partner_id}

    for first in range(0, ANGLERS, 4):
        play.save_team(Team(f"Boat {first}", angler_ids[first : first + 4]))

    def fish_all_season(angler_id):
        return [play.call(play.clients[angler_id], "catches/log", report=bass) for _ in range(CATCHES_EACH)]

    with ThreadPoolExecutor(4) as pool:
        logs = list(pool.map(fish_all_season, angler_ids))

    # A full log takes no more until a fish is deleted. It can still be corrected, and the partner
    # who's named on all these fish can log their own.
    play.call(angler, "catches/log", INVALID, report=bass)
    spare, longer = logs[0].pop(), bass | {"length": 16}
    play.call(angler, "catches/correct", id=spare, change={"was": bass, "now": longer})
    play.call(angler, "catches/delete", id=spare, seen=longer)
    logs[0].append(play.call(angler, "catches/log", report=bass))
    play.call(partner, "catches/log", report=bass | {"partner_id": None})

    # The first angler's fish count, and the others' all wait.
    for id in logs[0]:
        play.call(partner, "vouching/answer", id=id, seen=bass, answer="vouched")

    for export, parameters, is_for_staff in queries():
        id = play.model.id if export.startswith("derbies/") else logs[0][0]
        known = {"derby_id": play.model.id, "angler_id": angler_ids[0], "id": id, "page": 1}
        for client in [play.organizer, partner, angler]:
            status = FORBIDDEN if is_for_staff and client is not play.organizer else OK
            client.call(export, status, **{name: known[name] for name in parameters})
            assert client.seconds < 2, f"{export} took {client.seconds:.1f} s"

    inbox = play.call(partner, "vouching/inbox")
    same([row["id"] for row in inbox], sorted(id for log in logs[1:] for id in log), "the inbox")

    vouched = play.call(partner, "batches/vouch", seen=[{"id": row["id"], "report": row["report"]} for row in inbox])
    print(f"batches/vouch: {partner.seconds * 1000:.0f} ms")
    assert partner.seconds < 2, f"batches/vouch took {partner.seconds:.1f} s"
    same((vouched, play.call(partner, "vouching/inbox")), (len(inbox), []), "what's left of the inbox")
