#!/usr/bin/env python3
# Starts the built server on earlier_data.zip, which was saved by a release that had the types in
# saved/0001-*. In it, Ann has an 18-inch bass that Bo vouched for, and a 30-inch pike that he disputes.
import csv
import shutil
from pathlib import Path

import derby_server
from derby_play import FORBIDDEN, same

shutil.unpack_archive(Path(__file__).with_suffix(".zip"), "data")
with derby_server.running():
    ann, cy = derby_server.sign_in("angler-0"), derby_server.sign_in("angler-2")
    [derby_id] = [derby["id"] for derby in ann.call("derbies/list")]

    def last_columns():
        sheet = csv.DictReader(cy.download(f"/downloads/{derby_id}/catches.csv").splitlines())
        return [(row["Logged (UTC)"], row["Disputed by"]) for row in sheet]

    def correct(fish, **parts):
        change = {"was": fish["report"], "now": fish["report"] | parts}
        ann.call("catches/correct", derby_id=derby_id, id=fish["id"], change=change)

    same([row["total"] for row in cy.call("standings/all", derby_id=derby_id)], [9_000, 0, 0], "the totals")
    same(cy.call("changes/list", derby_id=derby_id, page=1)["lines"], [], "the changes")
    pike, bass = cy.call("logbook/all", derby_id=derby_id)
    same([pike.get("logged_at"), bass.get("logged_at")], [None, None], "when they were logged")
    same(last_columns(), [("", "Angler 1"), ("", "")], "the spreadsheet")
    ann.call("catches/delete", FORBIDDEN, derby_id=derby_id, id=pike["id"], seen=pike["report"])
    correct(pike, partner_id=cy.call("derbies/one", id=derby_id)["my_id"])

with derby_server.running():
    [asked] = cy.call("vouching/inbox", derby_id=derby_id)
    disputes = [(it["partner"]["name"], it["species_name"], it["length"]) for it in asked["disputes"]]
    same(disputes, [("Angler 1", "Pike", 30)], "the pike's disputes")
    same(last_columns(), [("", "Angler 1"), ("", "")], "the spreadsheet")

    correct(bass, length=19)
    same([logged != "" for logged, _ in last_columns()], [False, True], "which have a time")
