#!/usr/bin/env python3
# Has 20 anglers each log 1,000 fish on the built server, and all name one partner. It fails if
# that partner's inbox takes over two seconds.
from concurrent.futures import ThreadPoolExecutor

import derby_server
from derby_model import Species
from derby_play import Play, minutes_from_start, same

ANGLERS, CATCHES_EACH = 20, 1_000

with derby_server.running():
    clients = [derby_server.join(number) for number in range(1 + ANGLERS)]
    play = Play(derby_server.admin(), clients, "quarter_inch", [Species("Bass", 1200, 2200)])
    (partner_id, partner), *anglers = play.clients.items()
    [species_id] = play.model.species
    bass = {"species_id": species_id, "length": 15, "caught_at": minutes_from_start(-5), "partner_id": partner_id}

    def fish_all_season(angler_id):
        return [play.call(play.clients[angler_id], "catches/log", report=bass) for _ in range(CATCHES_EACH)]

    with ThreadPoolExecutor(4) as pool:
        logs = list(pool.map(fish_all_season, dict(anglers)))

    inbox = play.call(partner, "vouching/inbox")
    print(f"vouching/inbox: {partner.seconds * 1000:.0f} ms")
    assert partner.seconds < 2
    same([row["id"] for row in inbox], sorted(id for log in logs for id in log), "the inbox")
