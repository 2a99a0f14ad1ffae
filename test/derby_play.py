# Takes each step of a derby on both the server and the model, and compares what they then show.
import random
import time
from datetime import datetime, timedelta, timezone

from derby_model import RULER_END, RULER_STEPS, Catch, Derby, Species, Team

OK, INVALID, FORBIDDEN = 200, 400, 403
START = datetime.now(timezone.utc)


def minutes_from_start(minutes):
    return (START + timedelta(minutes=minutes)).strftime("%Y-%m-%dT%H:%M:%SZ")


def hundredths(length):
    return None if length is None else length * 100


def same(shown, expected, what):
    assert shown == expected, f"{what}:\n     shown: {shown}\n  expected: {expected}"


def report(fish):
    return {"species_id": fish.species, "length": fish.length / 100, "caught_at": fish.caught_at, "partner_id": fish.partner}


def details(species):
    return {"name": species.name, "sizes": {"minimum": species.minimum / 100, "trophy": species.trophy / 100}}


class Play:
    def __init__(self, organizer, anglers, ruler, species):
        hours = {"starts": minutes_from_start(-120), "ends": minutes_from_start(120)}
        derby_id = organizer.call("setup/create", details={"name": "Open", "water": "Lake", "ruler": ruler} | hours)
        for each in species:
            organizer.call("species/add", derby_id=derby_id, details=details(each))
        self.organizer, self.clients, names = organizer, {}, {}
        for angler in anglers:
            angler.call("entries/enter", derby_id=derby_id)
            page = angler.call("derbies/one", id=derby_id)
            self.clients[page["my_id"]], names[page["my_id"]] = angler, angler.call("account/my_name")
        listed = {row["id"]: each for row, each in zip(page["species"], species, strict=True)}
        self.model = Derby(derby_id, RULER_STEPS[ruler], names, listed)
        self.slowest = {}

    def call(self, client, export, status=OK, **arguments):
        began = time.time() - 0.001  # The server's times are in whole milliseconds.
        reply = client.call(export, status, derby_id=self.model.id, **arguments)
        self.last_call = (began, time.time())
        self.slowest[export] = max(client.seconds, self.slowest.get(export, 0))
        return reply

    # The steps. One that the rules forbid is sent too, and has to be refused.

    def on_ruler(self, length):
        return min(max(length, self.model.step), RULER_END - self.model.step)

    def any_length(self, species_id):
        species, step = self.model.species[species_id], self.model.step
        mark = random.randint(species.minimum * 3 // 4 // step, species.trophy * 21 // 20 // step)
        return self.on_ruler(mark * step)

    def any_report(self, angler):
        species = random.choice(list(self.model.species))
        others = [other for other in self.clients if other != angler]
        partner = random.choice(others) if random.random() < 0.95 else None
        caught_at = minutes_from_start(-random.randint(1, 20))
        return {"species": species, "length": self.any_length(species), "partner": partner, "caught_at": caught_at}

    def log(self, angler, **given):
        """If that fish is refused, it logs another."""
        fish = Catch("", angler, **self.any_report(angler) | given)
        if self.model.repeats_disqualified(fish):
            self.call(self.clients[angler], "catches/log", INVALID, report=report(fish))
            return self.log(angler)
        fish.id = self.call(self.clients[angler], "catches/log", report=report(fish))
        fish.logged_between = self.last_call
        self.model.catches.append(fish)
        return fish

    def answer(self, fish, answer, by=None):
        by = by or fish.partner or fish.angler
        status = OK
        if by != fish.partner or fish.is_disqualified:
            status = FORBIDDEN
        elif self.model.points(fish) is None:
            status = INVALID
        self.call(self.clients[by], "vouching/answer", status, id=fish.id, seen=report(fish), answer=answer)
        if status == OK:
            fish.answer = answer
            if answer == "disputed":
                fish.disputes[by] = (fish.species, fish.length)
            if answer == "vouched" and fish.disputes.get(by) == (fish.species, fish.length):
                del fish.disputes[by]

    def vouch_for_all(self, partner):
        """If a fish with a dispute is waiting too, it first tries with that one."""
        def send(chosen, status):
            seen = [{"id": fish.id, "report": report(fish)} for fish in chosen]
            return self.call(self.clients[partner], "batches/vouch", status, seen=seen)

        batch = self.model.batch_for(partner)
        waiting = [fish for fish in self.model.catches if fish.partner == partner and self.model.is_waiting(fish)]
        if waiting != batch:
            send(waiting, INVALID)
        same(send(batch, OK), len(batch), "how many were vouched for")
        for fish in batch:
            fish.answer = "vouched"

    def correct(self, fish):
        part, value = random.choice(list(self.any_report(fish.angler).items()))
        corrected = Catch(**vars(fish) | {part: value})
        change = {"was": report(fish), "now": report(corrected)}
        status = FORBIDDEN if fish.is_disqualified else OK
        if not corrected.is_twin_of(fish) and status == OK and self.model.repeats_disqualified(corrected):
            status = INVALID
        time.sleep(0.001)  # so that the server can't give it the same time as the fish before
        self.call(self.clients[fish.angler], "catches/correct", status, id=fish.id, change=change)
        if status == OK and corrected != fish:
            vars(fish).update({part: value, "answer": "waiting"})
            if part != "partner":
                fish.logged_between = self.last_call

    def delete(self, fish):
        status = FORBIDDEN if fish.is_disqualified or fish.disputes else OK
        self.call(self.clients[fish.angler], "catches/delete", status, id=fish.id, seen=report(fish))
        if status == OK:
            self.model.catches.remove(fish)

    def rule_on(self, fish):
        if fish.is_disqualified:
            self.call(self.organizer, "rulings/reinstate", id=fish.id, seen="Snagged")
        else:
            self.call(self.organizer, "rulings/disqualify", id=fish.id, seen=report(fish), reason="Snagged")
        fish.is_disqualified = not fish.is_disqualified
        self.model.list_change("disqualified" if fish.is_disqualified else "reinstated")

    def resize(self, species_id):
        was, step = self.model.species[species_id], self.model.step
        minimum = self.on_ruler(was.minimum + random.randint(-4, 4) * step)
        now = Species(was.name, minimum, max(minimum, self.on_ruler(was.trophy + random.randint(-4, 4) * step)))
        self.call(self.organizer, "species/update", id=species_id, change={"was": details(was), "now": details(now)})
        self.model.species[species_id] = now
        if now != was:
            self.model.list_change("changed_species")

    def save_team(self, team, id=None):
        status = OK if self.model.may_save_team(id, team) else INVALID
        now, was = {"name": team.name, "member_ids": team.members}, self.model.teams.get(id)
        if not was:
            id = self.call(self.organizer, "teams/create", status, team=now)
        else:
            change = {"was": {"name": was.name, "member_ids": was.members}, "now": now}
            self.call(self.organizer, "teams/update", status, id=id, change=change)
            if (was.name, set(was.members)) == (team.name, set(team.members)):
                return
        if status == OK:
            self.model.teams[id] = team
            self.model.list_change("changed_team" if was else "added_team")

    def delete_team(self, id):
        team = self.model.teams.pop(id)
        self.call(self.organizer, "teams/delete", seen={"id": id, "details": {"name": team.name, "member_ids": team.members}})
        self.model.list_change("removed_team")

    def let_teammates_vouch(self, may_vouch):
        was, self.model.teammates_may_vouch = self.model.teammates_may_vouch, may_vouch
        self.call(self.organizer, "teams/set_vouching", change={"was": was, "now": may_vouch})
        if was != may_vouch:
            self.model.list_change("changed_vouching")

    def change_teams(self):
        """Does one of the things that an organizer can do to the teams."""
        team = Team(random.choice(["Auks", "Herons", "Loons"]), random.sample(list(self.clients), random.randint(0, 4)))
        id, chance = random.choice([None, *self.model.teams]), random.random()
        if chance < 0.25:
            self.let_teammates_vouch(random.random() < 0.6)
        elif chance < 0.4 and id:
            self.delete_team(id)
        else:
            self.save_team(team, id)

    def revisit(self, fish):
        """Does one of the things that can happen to a fish after it's logged."""
        random.choice([
            lambda: self.answer(fish, "vouched"),
            lambda: self.answer(fish, "vouched"),
            lambda: self.answer(fish, "vouched", by=random.choice(list(self.clients))),
            lambda: self.answer(fish, random.choice(["disputed", "waiting"])),
            lambda: self.correct(fish),
            lambda: self.correct(fish),
            lambda: self.rule_on(fish),
            lambda: self.delete(fish),
            lambda: self.log(fish.angler, species=fish.species, length=fish.length, caught_at=fish.caught_at),
        ])()

    # The comparisons.

    def compare(self):
        model = self.model
        counted = {angler: model.counted(angler) for angler in model.names}
        totals = {angler: model.total(fish) for angler, fish in counted.items()}
        bags = {angler: model.bag(fish) for angler, fish in counted.items()}
        viewer = random.choice(list(self.clients.values()))

        standings = self.call(viewer, "standings/all")
        in_order = sorted(totals, key=lambda angler: (-totals[angler], model.names[angler]))
        same([row["angler"] for row in standings], [{"id": it, "name": model.names[it]} for it in in_order], "the order")
        for angler, row in zip(in_order, standings):
            place = 1 + sum(total > totals[angler] for total in totals.values()) if bags[angler] else None
            waiting = sum(model.is_waiting(fish) for fish in model.catches if fish.angler == angler)
            same((row["total"], row.get("place"), row["waiting"]), (totals[angler], place, waiting), "a standing")
            kept = [(fish["id"], hundredths(fish["length"]), fish["points"], fish["was_disputed"]) for fish in row["bag"]]
            same(kept, [(fish.id, fish.length, model.points(fish), bool(fish.disputes)) for fish in bags[angler]], "a bag")

        records = [fish for fish in map(model.record, model.species) if fish]
        shown = [(row["id"], row["angler"]["id"], hundredths(row["length"])) for row in self.call(viewer, "standings/records")]
        same(shown, [(fish.id, fish.angler, fish.length) for fish in records], "the biggest fish")

        listed = self.call(viewer, "logbook/all")
        newest_first = sorted(model.catches, key=lambda fish: fish.caught_at)[::-1]
        same([row["id"] for row in listed], [fish.id for fish in newest_first], "the catches")
        for fish, row in zip(newest_first, listed):
            status = model.status(fish, bags[fish.angler])
            would_add = None
            if status in ("waiting", "needs_partner", "disputed"):
                would_add = model.total(counted[fish.angler] + [fish]) - totals[fish.angler]
            shown = (row["angler"]["id"], hundredths(row["report"]["length"]), row["status"], row.get("points"), row.get("would_add"))
            same(shown, (fish.angler, fish.length, status, model.points(fish), would_add), "a catch")
            disputes = sorted((it["partner"]["id"], it["species_name"], hundredths(it["length"])) for it in row["disputes"])
            same(disputes, sorted((by, model.species[kind].name, length) for by, (kind, length) in fish.disputes.items()), "its disputes")
            began, ended = fish.logged_between
            assert began <= datetime.fromisoformat(row["logged_at"].replace("Z", "+00:00")).timestamp() <= ended, (row, fish)

        page_count = self.call(viewer, "changes/list", page=0)["page_count"]
        lines = [line for page in range(page_count + 1) for line in self.call(viewer, "changes/list", page=page + 1)["lines"]]
        same([kind for line in lines for kind in line["deed"]], model.changes, "the changes")

        by_id = {row["id"]: row for row in listed}
        for angler, standing in zip(in_order, standings):
            page = self.call(viewer, "anglers/one", angler_id=angler)
            same(page["standing"], standing, "an angler's standing")
            same(page["catches"], [row for row in listed if row["angler"]["id"] == angler], "an angler's catches")
            self.compare_targets(page, counted[angler], totals[angler], totals)
            inbox = [by_id[fish.id] for fish in model.catches if fish.partner == angler and model.is_waiting(fish)]
            same(self.call(self.clients[angler], "vouching/inbox"), inbox, "a partner's inbox")

    def compare_teams(self):
        model, viewer = self.model, random.choice(list(self.clients.values()))
        counted = {id: model.counted_for(team) for id, team in model.teams.items()}
        totals = {id: model.team_total(fish) for id, fish in counted.items()}
        standings = self.call(viewer, "team_standings/all")
        same([row["id"] for row in standings], sorted(totals, key=lambda id: (-totals[id], model.teams[id].name)), "the teams")
        same(self.call(self.organizer, "team_standings/all"), standings, "what someone else is shown")
        for row in standings:
            team, total, by_id = model.teams[row["id"]], totals[row["id"]], {fish.id: fish for fish in counted[row["id"]]}
            place = 1 + sum(other > total for other in totals.values()) if by_id else None
            shown = (row["name"], [it["id"] for it in row["members"]], row["total"], row.get("place"))
            same(shown, (team.name, team.members, total, place), "a team")

            # Any choice that's allowed and scores the most will do.
            bag = [by_id.pop(it["fish"]["id"]) for it in row["bag"]]
            shown = [(it["angler"]["name"], it["fish"]["points"]) for it in row["bag"]]
            same(shown, [(model.names[fish.angler], model.points(fish)) for fish in bag], "a team's fish")
            same((sum(map(model.points, bag)), model.team_total(bag)), (total, total), "a team's bag")
            if team.members:
                self.compare_team_targets(viewer, random.choice(team.members), counted[row["id"]], total)

    def compare_team_targets(self, viewer, angler, counted, total):
        model = self.model
        targets = self.call(viewer, "team_targets/of", angler_id=angler)["targets"]
        same([target["species_id"] for target in targets], list(model.species), "a team's targets")
        for target in targets:
            def gain(length):
                return model.team_total(counted + [Catch("new", angler, target["species_id"], length, None, "")]) - total

            shortest = int(hundredths(target.get("shortest")) or RULER_END)
            same((shortest % model.step, gain(shortest - model.step)), (0, 0), "a shorter fish for the team")
            assert shortest == RULER_END or 0 < target["adds"] == gain(shortest), target

    def compare_targets(self, page, counted, total, totals):
        model, rival = self.model, page.get("rival")
        next_total = min((other for other in totals.values() if other > total), default=None)
        shown = rival and (totals[rival["angler"]["id"]], total + rival["lead"])
        same(shown, next_total and (next_total, next_total), "the next angler's total")

        same([target["species_id"] for target in page["targets"]], list(model.species), "the targets")
        for target in page["targets"]:
            shortest = model.shortest_above(counted, target["species_id"], total)
            same(hundredths(target.get("shortest")), shortest and shortest.length, "the shortest fish")
            if shortest:
                new_bag = model.bag(counted + [shortest])
                culled = next((fish.id for fish in model.bag(counted) if fish not in new_bag), None)
                same((target["adds"], target.get("culled_id")), (model.total(new_bag) - total, culled), "its effect")
            passing = next_total and model.shortest_above(counted, target["species_id"], next_total)
            same(hundredths(target.get("to_pass_rival")), passing and passing.length, "the fish that passes")
