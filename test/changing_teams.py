#!/usr/bin/env python3
# Plays small derbies in which the teams and their setting keep changing, and compares the teams
# with derby_model.py after every step, and everything after a restart. One angler catches most of
# the fish, so that the limit of three often matters, and there are few lengths, so that they tie.
import random

import derby_server
from derby_model import RULER_STEPS, Species, Team
from derby_play import Play

ANGLERS, STEPS = 5, 200

random.seed(5)
with derby_server.running():
    organizer, anglers = derby_server.admin(), [derby_server.join(number) for number in range(ANGLERS)]
    plays = []
    for count, (ruler, step) in enumerate(RULER_STEPS.items(), start=2):
        species = [Species(f"Kind {at}", (4 + at) * step, (8 + 2 * at) * step) for at in range(count)]
        play = Play(organizer, anglers, ruler, species)
        play.save_team(Team("Loons", list(play.clients)[:3]))
        plays.append(play)

    for play in plays * STEPS:
        chance = random.random()
        if chance < 0.45 or not play.model.catches:
            [angler] = random.choices(list(play.clients), weights=[6, 1, 1, 1, 1])
            play.answer(play.log(angler), "vouched")
        elif chance < 0.65:
            play.change_teams()
        elif chance < 0.7:
            partner, *others = random.sample(list(play.clients), 3)
            for angler in others:
                play.log(angler, partner=partner)
            play.vouch_for_all(partner)
        elif chance < 0.97:
            play.revisit(random.choice(play.model.catches))
        else:
            play.resize(random.choice(list(play.model.species)))
        play.compare_teams()

with derby_server.running():
    for play in plays:
        play.compare()
        play.compare_teams()
