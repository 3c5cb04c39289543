#!/usr/bin/env python3
"""Runs a ballot of 200 contests over 4,000 precincts on the built program, $PROGRAM.

It checks what's published as a reader would, and shares no code with the program.
"""
import hashlib
import json
import os
import random
import resource
import subprocess
import time
from pathlib import Path

PROGRAM = os.environ["PROGRAM"]
PUBLIC = Path("site/public")
CANDIDATES = ["Ada", "Bo", "Cy"]
PRECINCTS = {f"p{n}": {"county": f"c{n % 60}", "district": f"d{n % 13}"} for n in range(4000)}

# Nearly every precinct votes in 12 contests: 8 statewide, 1 of its district and 3 of its county.
COVERS = {"main": "all"} | {f"state{n}": "all" for n in range(7)}
COVERS |= {f"house{n}": f"district d{n}" for n in range(13)}
COVERS |= {f"levy{n}": f"county c{n % 60}" for n in range(179)}

rng = random.Random(2027)
voters = dict.fromkeys(PRECINCTS, 1000)
counted = {}  # The votes for each contest and precinct.


def run(*arguments):
    command = [PROGRAM, *arguments]
    return subprocess.run(command, check=True, stdout=subprocess.PIPE, text=True).stdout


def write_table(path, header, rows):
    Path(path).write_text("".join(",".join(map(str, row)) + "\n" for row in [[header], *rows]))


def covered(contest):
    kind, _, area = COVERS[contest].partition(" ")
    return [id for id, place in PRECINCTS.items() if kind == "all" or place[kind] == area]


def write_reports(revision, reports):
    rows = []
    for contest, id in reports:
        counted[contest, id] = {name: rng.randrange(300) for name in CANDIDATES}
        rows += [(id, revision, contest, *entry) for entry in counted[contest, id].items()]
    rng.shuffle(rows)
    write_table("reports.csv", "precinct,revision,contest,candidate,votes", rows)


def read_page(file, contest):
    contents = (PUBLIC / file).read_bytes()
    assert file.endswith(hashlib.sha256(contents).hexdigest()[:32] + ".json"), f"{file} changed"
    page = json.loads(contents)
    assert page.get("contest", "main") == contest
    return page


def check_figures(page, contest, ids):
    reports = [counted[contest, id] for id in ids if (contest, id) in counted]
    assert page["votes"] == {name: sum(votes[name] for votes in reports) for name in CANDIDATES}
    assert page["reporting"] == len(reports)
    assert page["registered"] == sum(voters[id] for id in ids) and page["precincts"] == len(ids)


def check_tree():
    root = read_page(os.readlink(PUBLIC / "current.json"), "main")
    totals = {link["id"]: read_page(link["file"], link["id"]) for link in root["contests"]}
    assert [(name, page["id"], page["covers"]) for name, page in totals.items()] == [
        (name, name, covers) for name, covers in COVERS.items() if name != "main"
    ]

    for contest, total in ({"main": root} | totals).items():
        check_figures(total, contest, covered(contest))
        links = {"county": {}, "district": {}}
        for area in (read_page(link["file"], contest) for link in total["parts"]):
            ids = [link["id"] for link in area["parts"]]
            assert ids and all(PRECINCTS[id][area["kind"]] == area["id"] for id in ids)
            check_figures(area, contest, ids)
            links[area["kind"]] |= {link["id"]: link["file"] for link in area["parts"]}

        assert links["county"] == links["district"]
        assert links["county"].keys() == {*covered(contest)}
        for id, file in links["county"].items():
            check_figures(read_page(file, contest), contest, [id])


def set_up():
    rows = ((id, *place.values(), voters[id]) for id, place in PRECINCTS.items())
    write_table("precincts.csv", "precinct,county,district,registered", rows)
    run("init", "site", "precincts.csv", *CANDIDATES)


def add_contests():
    rows = ((name, COVERS[name], each) for name in list(COVERS)[1:] for each in CANDIDATES)
    write_table("contests.csv", "contest,covers,candidate", rows)
    run("contests", "site", "contests.csv")


def kill_a_report_for_everything():
    write_reports(1, [(contest, id) for contest in COVERS for id in covered(contest)])
    ledger = Path("site/ledger").read_bytes()
    command = [PROGRAM, "submit", "site", "reports.csv"]
    process = subprocess.Popen(command, stdout=subprocess.DEVNULL)
    while Path("site/ledger").read_bytes() == ledger and process.poll() is None:
        time.sleep(0.01)
    time.sleep(0.5)
    process.kill()
    process.wait()
    assert "root 3 is published" in run("recover", "site")


def processor_seconds():
    usage = resource.getrusage(resource.RUSAGE_CHILDREN)
    return usage.ru_utime + usage.ru_stime


def one_report_is_quick():
    """Goes by processor time, since other tests may be keeping the machine and its disk busy."""
    write_reports(2, [("state3", "p7")])
    start = processor_seconds()
    assert "published root 4: 4 written, 0 salvaged" in run("submit", "site", "reports.csv")
    assert processor_seconds() - start < 2


def correct_the_voters():
    voters["p7"] = 1200
    assert "published root 5: 47 written" in run("register", "site", "p7", "1200")


def withdraw_in_every_contest():
    contests = [contest for contest in COVERS if "p8" in covered(contest)]
    labels = ["" if contest == "main" else f"[{contest}] " for contest in contests]
    start = processor_seconds()
    lines = run("withdraw", "site", "p8").splitlines()
    assert processor_seconds() - start < 2
    assert lines[: len(labels)] == [f"{label}p8 revision 1: withdrawn" for label in labels]
    assert lines[-1].startswith("published root 6: 47 written, 0 salvaged")
    for contest in contests:
        del counted[contest, "p8"]


def restore(backup):
    counts = run("status", "site").splitlines()[: len(COVERS) + 1]
    Path("site/ledger").write_bytes(backup)
    assert run("recover", "site", "--from-published").splitlines()[: len(counts)] == counts


set_up()
first_backup = Path("site/ledger").read_bytes()
add_contests()
kill_a_report_for_everything()
one_report_is_quick()
correct_the_voters()
withdraw_in_every_contest()
run("prune", "site", "--keep", "1")
restore(first_backup)
check_tree()
