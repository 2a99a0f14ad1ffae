#!/usr/bin/env python3
# Adds a mutation that vouches for a report that the partner was never shown to each of the account
# modules in turn, in a copy of the project, and fails unless Stet refuses it for that reason.
import shutil
import subprocess
from pathlib import Path

PROJECT = Path(__file__).parent.parent
MUTATION = """
export mutation vouch_unseen(user: backend.User, edit db: state.State, derby_id: Text, id: Text) {
  _ = access.catch_for(db, user, derby_id, id, :answer)
  _ = db.catches.update((derby_id, id), saved => { saved.answer = :vouched })
}
"""


def add_line(file, line, before):
    source = file.read_text()
    if f"\n{line}\n" not in source:
        file.write_text(source.replace(before, f"{line}\n{before}", 1))


for module in ["people", "account", "reset", "routes", "main"]:
    copy = Path(module)
    for folder in ["saved", "share", "site", "src"]:
        shutil.copytree(PROJECT / folder, copy / folder)
    shutil.copy(PROJECT / "package.stet", copy)

    file = copy / f"src/{module}.stet"
    file.write_text(file.read_text() + MUTATION)
    add_line(file, "import ./access", before="import ./")
    add_line(copy / "src/routes.stet", "  add_routes(edit router)" if module == "routes" else f"  {module}.add_routes(edit router)", before="  account.add_routes")
    if module == "main":
        add_line(copy / "src/routes.stet", "import ./main", before="import ./")

    check = subprocess.run(["stet", "check", "src/main.stet"], cwd=copy, capture_output=True, text=True)
    said = check.stdout + check.stderr
    assert check.returncode != 0 and f"src/{module} uses store.Table.update" in said, f"{module}: {said}"
