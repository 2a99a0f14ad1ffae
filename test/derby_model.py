# A slow, plain model of a derby's scoring, written from SPEC.md and NOTES.md. It shares no code
# with the server. Lengths are in hundredths of the ruler's unit.
import itertools
from dataclasses import dataclass, field
from fractions import Fraction

RULER_STEPS = {"quarter_inch": 25, "tenth_inch": 10, "half_centimeter": 50, "millimeter": 10}
RULER_END = 100_000


@dataclass
class Species:
    name: str
    minimum: int
    trophy: int


@dataclass
class Catch:
    id: str
    angler: str
    species: str
    length: int
    partner: str | None
    caught_at: str
    answer: str = "waiting"
    is_disqualified: bool = False
    disputes: dict[str, tuple[str, int]] = field(default_factory=dict)  # a species and a length, by partner
    logged_between: tuple[float, float] | None = None  # when the call that gave its measurement began and ended

    def is_twin_of(self, other):
        first, second = ((it.angler, it.species, it.length, it.caught_at[: len("2027-03-01T09:30")]) for it in (self, other))
        return first == second


@dataclass
class Team:
    name: str
    members: list[str]


@dataclass
class Derby:
    id: str
    step: int
    names: dict[str, str]  # of the anglers who have entered, by id
    species: dict[str, Species] = field(default_factory=dict)
    catches: list[Catch] = field(default_factory=list)  # the oldest first, however they've been corrected
    changes: list[str] = field(default_factory=list)  # the kind of each line, newest first
    teams: dict[str, Team] = field(default_factory=dict)
    teammates_may_vouch: bool = True

    def list_change(self, kind):
        if self.catches:
            self.changes.insert(0, kind)

    def points(self, fish):
        species = self.species[fish.species]
        if fish.length < species.minimum:
            return None
        return int(Fraction(fish.length, species.trophy) * 10_000 + Fraction(1, 2))

    def counts(self, fish):
        return fish.answer == "vouched" and not fish.is_disqualified and self.points(fish) is not None

    def as_logged(self):
        """Gives the catches in the order of their "Logged" times, which settles ties."""
        return sorted(self.catches, key=lambda fish: fish.logged_between[1])

    def counted(self, angler):
        return [fish for fish in self.as_logged() if fish.angler == angler and self.counts(fish)]

    def total(self, counted):
        """Tries each way of taking up to two of every species."""
        scores = [
            sorted((self.points(fish) or 0 for fish in counted if fish.species == species), reverse=True)
            for species in self.species
        ]
        return max(
            sum(sum(ranked[:count]) for ranked, count in zip(scores, counts))
            for counts in itertools.product(range(3), repeat=len(scores))
            if sum(counts) <= 5
        )

    def bag(self, counted):
        """Gives the best fish first. Of two with equal points, the one that was logged first wins."""
        ranked = sorted(counted, key=lambda fish: -self.points(fish))
        top_two = [
            fish for at, fish in enumerate(ranked) if sum(it.species == fish.species for it in ranked[:at]) < 2
        ]
        assert sum(map(self.points, top_two[:5])) == self.total(counted)
        return top_two[:5]

    def status(self, fish, bag):
        if fish.is_disqualified:
            return "disqualified"
        if self.points(fish) is None:
            return "undersized"
        if fish.answer == "vouched":
            return "in_bag" if fish in bag else "spare"
        return fish.answer if fish.partner else "needs_partner"

    def repeats_disqualified(self, fish):
        return any(other.is_disqualified and other.is_twin_of(fish) for other in self.catches)

    def is_waiting(self, fish):
        return self.status(fish, []) == "waiting"

    def batch_for(self, partner):
        """Gives the fish that "Vouch for all" takes in."""
        return [fish for fish in self.catches if fish.partner == partner and self.is_waiting(fish) and not fish.disputes]

    def shortest_above(self, counted, species, total):
        """Gives the shortest fish that would take the angler past `total`, by halving the ruler."""
        def fish(mark):
            return Catch("new", "", species, mark * self.step, None, "")

        too_short, long_enough = 0, (RULER_END - 1) // self.step
        if self.total(counted + [fish(long_enough)]) <= total:
            return None
        while long_enough - too_short > 1:
            middle = (too_short + long_enough) // 2
            if self.total(counted + [fish(middle)]) > total:
                long_enough = middle
            else:
                too_short = middle
        return fish(long_enough)

    def record(self, species):
        counted = [fish for fish in self.as_logged() if fish.species == species and self.counts(fish)]
        return max(counted, key=lambda fish: fish.length, default=None)

    def may_save_team(self, id, team):
        others = [other for other_id, other in self.teams.items() if other_id != id]
        return len(team.members) <= 4 and not any(
            other.name == team.name or set(other.members) & set(team.members) for other in others
        )

    def counted_for(self, team):
        return [
            fish for fish in self.catches
            if fish.angler in team.members and self.counts(fish) and (self.teammates_may_vouch or fish.partner not in team.members)
        ]

    def team_total(self, counted):
        """Goes through the species, and keeps the best score for each way of sharing the places among anglers."""
        best = {(): 0}
        for species in self.species:
            scores = sorted(((self.points(fish) or 0, fish.angler) for fish in counted if fish.species == species), reverse=True)
            choices = {}  # the most that none, one or two of this species can score, by who caught them
            for count in range(3):
                for chosen in itertools.combinations(scores, count):
                    anglers = tuple(sorted(angler for _, angler in chosen))
                    choices[anglers] = max(sum(points for points, _ in chosen), choices.get(anglers, 0))
            for (earlier, total), (added, points) in itertools.product(list(best.items()), choices.items()):
                anglers = tuple(sorted(earlier + added))
                if len(anglers) <= 5 and all(anglers.count(angler) <= 3 for angler in added):
                    best[anglers] = max(total + points, best.get(anglers, 0))
        return max(best.values())
