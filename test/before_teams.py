#!/usr/bin/env python3
# Starts the built server on before_teams.zip, which was saved by a release that had the types in
# saved/0002-*. In it, Ann has a 15-inch bass and a 29.75-inch pike, which the admin vouched for.
# Trout were added after those, and the results were made final and reopened.
import csv
import shutil
from pathlib import Path

import derby_server
from derby_play import same

shutil.unpack_archive(Path(__file__).with_suffix(".zip"), "data")
with derby_server.running():
    organizer, ann = derby_server.admin(), derby_server.sign_in("angler-0")
    [derby_id] = [derby["id"] for derby in ann.call("derbies/list")]

    def team_column():
        return [row["Team"] for row in csv.DictReader(ann.download(f"/downloads/{derby_id}/catches.csv").splitlines())]

    def lines():
        deeds = [line["deed"] for line in ann.call("changes/list", derby_id=derby_id, page=1)["lines"]]
        return [deed if isinstance(deed, str) else next(iter(deed)) for deed in deeds]

    page = ann.call("derbies/one", id=derby_id)
    same((page["teams"], page["teammates_may_vouch"], page["was_reopened"]), ([], True, True), "the derby")
    same([row["total"] for row in ann.call("standings/all", derby_id=derby_id)], [14_938, 0, 0, 0, 0], "the totals")
    same(ann.call("team_standings/all", derby_id=derby_id), [], "the teams")
    same(lines(), ["reopened", "made_final", "added_species"], "the changes")
    same(team_column(), ["", ""], "the spreadsheet")
    organizer.call("teams/create", derby_id=derby_id, team={"name": "Loons", "member_ids": [page["my_id"]]})

with derby_server.running():
    same([row["total"] for row in ann.call("team_standings/all", derby_id=derby_id)], [14_938], "the teams")
    same(lines(), ["added_team", "reopened", "made_final", "added_species"], "the changes")
    same(team_column(), ["Loons", "Loons"], "the spreadsheet")
