#!/usr/bin/env python3
# Plays a large derby on the built server, and compares what it shows with derby_model.py: after a
# day's fishing, after corrections, disputes and rulings, after the species' lengths change, and
# after everyone vouches for all that's left. It also fails if a call takes over two seconds.
import random

import derby_server
from derby_model import Species, Team
from derby_play import Play

ANGLERS, CATCHES_EACH, REVISITS = 100, 30, 1_000
SPECIES = [Species("Bass", 1200, 2200), Species("Pike", 2200, 4000), Species("Perch", 700, 1350), Species("Trout", 1000, 2300)]

random.seed(5)
with derby_server.running():
    anglers = [derby_server.join(number) for number in range(ANGLERS)]
    play = Play(derby_server.admin(), anglers, "quarter_inch", SPECIES)
    for first in range(0, ANGLERS - 4, 4):
        play.save_team(Team(f"Boat {first:02}", list(play.clients)[first : first + 4]))
    for angler in list(play.clients) * CATCHES_EACH:
        fish = play.log(angler)
        if random.random() < 0.7:
            play.answer(fish, "vouched")
    play.compare()
    play.compare_teams()

    play.let_teammates_vouch(False)
    for _ in range(REVISITS):
        play.revisit(random.choice(play.model.catches))
    play.compare()
    play.compare_teams()

    for species_id in play.model.species:
        play.resize(species_id)
    play.compare()
    play.compare_teams()

    for partner in play.clients:
        play.vouch_for_all(partner)
    play.compare()
    play.compare_teams()

    for export, seconds in play.slowest.items():
        print(f"{export}: {seconds * 1000:.0f} ms")
        assert seconds < 2, export
