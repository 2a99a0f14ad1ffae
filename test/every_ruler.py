#!/usr/bin/env python3
# Plays small derbies side by side on each ruler, and compares them with derby_model.py after every
# step, and again after a restart. Their species have few lengths, so that fish and totals often tie.
import random

import derby_server
from derby_model import RULER_END, RULER_STEPS, Species
from derby_play import Play

ANGLERS, STEPS = 4, 150


def even_species(step):
    """Fish of different kinds often score the same."""
    return [Species(name, 3 * step * scale, 5 * step * scale) for name, scale in [("Bass", 1), ("Pike", 2), ("Perch", 1)]]


def odd_species(step):
    """One mark is a trophy, points need rounding, and a fish can be as long as the ruler."""
    last_mark = RULER_END - step
    return [Species("Minnow", step, step), Species("Trout", 29 * step, 64 * step), Species("Whale", last_mark - step, last_mark)]


def take_a_step(play):
    chance = random.random()
    if chance < 0.45 or not play.model.catches:
        fish = play.log(random.choice(list(play.clients)))
        if random.random() < 0.7:
            play.answer(fish, "vouched")
    elif chance < 0.5:
        play.vouch_for_all(random.choice(list(play.clients)))
    elif chance < 0.97:
        play.revisit(random.choice(play.model.catches))
    else:
        play.resize(random.choice(list(play.model.species)))


random.seed(5)
with derby_server.running():
    organizer, anglers = derby_server.admin(), [derby_server.join(number) for number in range(ANGLERS)]
    plays = [
        Play(organizer, anglers, ruler, species(step))
        for ruler, step in RULER_STEPS.items()
        for species in (even_species, odd_species)
    ]
    for play in plays * STEPS:
        take_a_step(play)
        play.compare()

with derby_server.running():
    for play in plays:
        play.compare()
