#!/usr/bin/env python3
"""Plays an election night on the built program, $PROGRAM, with real files and real kills.

It checks what's published as a reader would, and shares no code with the program.
"""
import hashlib
import json
import os
import random
import re
import subprocess
import time
from concurrent.futures import ThreadPoolExecutor
from pathlib import Path

PROGRAM = os.environ["PROGRAM"]
COUNT = int(os.environ.get("PRECINCTS", 5000))
CANDIDATES = ["Ada", "Bo", "Cy"]
REGISTERED = 1000
PRECINCTS = {f"p{n}": {"county": f"c{n // 100}", "district": f"d{n % 13}"} for n in range(COUNT)}
PUBLIC = Path("site/public")

rng = random.Random(2027)
newest = {}  # For each precinct, the highest sound revision that was sent, and its votes.
sent = set()


def run(*arguments, exit_code=0):
    ended = subprocess.run([PROGRAM, *arguments], stdout=subprocess.PIPE, text=True)
    assert ended.returncode == exit_code, ended
    return ended.stdout


def start(*arguments):
    return subprocess.Popen([PROGRAM, *arguments], stdout=subprocess.DEVNULL)


def wait_until(condition):
    deadline = time.monotonic() + 300
    while not condition():
        assert time.monotonic() < deadline, "timed out"
        time.sleep(0.002)


def write_reports(path, reports):
    lines = ["precinct,revision," + ",".join(CANDIDATES)]
    for precinct, revision, votes in reports:
        if (precinct, revision) in sent:
            continue
        sent.add((precinct, revision))
        lines.append(",".join(map(str, [precinct, revision, *votes])))
        if sum(votes) <= REGISTERED and revision > newest.get(precinct, (0,))[0]:
            newest[precinct] = (revision, votes)
    Path(path).write_text("\n".join(lines) + "\n")


def random_votes(most):
    return [rng.randrange(most) for _ in CANDIDATES]


def read_page(file):
    contents = (PUBLIC / file).read_bytes()
    assert file.endswith(hashlib.sha256(contents).hexdigest()[:32] + ".json"), f"{file} changed"
    return json.loads(contents)


def check_sum(area, precincts):
    for name in CANDIDATES:
        assert area["votes"][name] == sum(page["votes"][name] for page in precincts), area["id"]
    assert area["reporting"] == sum(page["reporting"] for page in precincts), area["id"]


def check_root(root):
    """Checks the whole tree below a root, and returns its counted reports by precinct."""
    total = read_page(root)
    links = {"county": {}, "district": {}}
    pages = {}
    for area in (read_page(link["file"]) for link in total["parts"]):
        for link in area["parts"]:
            assert PRECINCTS[link["id"]][area["kind"]] == area["id"]
            assert link["id"] not in links[area["kind"]]
            links[area["kind"]][link["id"]] = link["file"]
            if link["id"] not in pages:
                pages[link["id"]] = read_page(link["file"])
        check_sum(area, [pages[link["id"]] for link in area["parts"]])

    assert links["county"] == links["district"] and len(pages) == COUNT
    check_sum(total, pages.values())
    assert all(sum(page["votes"].values()) <= REGISTERED for page in pages.values())
    counted = (page for page in pages.values() if "revision" in page)
    return {page["id"]: (page["revision"], list(page["votes"].values())) for page in counted}


def current_root():
    return os.readlink(PUBLIC / "current.json")


def finished_files():
    return {name for name in os.listdir(PUBLIC / "files") if not name.startswith(".")}


def set_up():
    rows = (f"{id},{at['county']},{at['district']},{REGISTERED}\n" for id, at in PRECINCTS.items())
    Path("precincts.csv").write_text("precinct,county,district,registered\n" + "".join(rows))
    run("init", "site", "precincts.csv", *CANDIDATES)


def kill_in_the_middle_of_a_large_batch():
    write_reports("all.csv", [(id, 1, random_votes(300)) for id in PRECINCTS])
    before = finished_files()
    process = start("submit", "site", "all.csv")
    try:
        wait_until(lambda: finished_files() != before)
    finally:
        process.kill()
        process.wait()

    finished = len(finished_files() - before)
    was_flipped = current_root().startswith("roots/2-")  # The kill may have come too late.
    assert check_root(current_root()) == (newest if was_flipped else {})
    printed = run("recover", "site")
    assert was_flipped or f" {finished} salvaged" in printed, printed
    assert "change 1: total, root 2: no votes -> " in printed
    assert check_root(current_root()) == newest
    assert finished_files() == set(os.listdir(PUBLIC / "files")), "a temporary file was left"


def identities():
    """Returns each file's inode and time of change, which a rewrite alters even if no byte does."""
    stats = {name: (PUBLIC / "files" / name).stat() for name in finished_files()}
    return {name: (stat.st_ino, stat.st_ctime_ns) for name, stat in stats.items()}


def one_correction_writes_three_files():
    before = identities()
    write_reports("one.csv", [("p7", 2, [1, 2, 3])])
    run("submit", "site", "one.csv")
    after = identities()
    assert len(after.keys() - before.keys()) == 3
    assert before.items() <= after.items(), "a published file was touched"


def send_late_and_wild_reports():
    """Feeds a watcher reports in no order, and keeps killing it."""
    busy = rng.sample(sorted(PRECINCTS), 200)
    for number in range(25):
        watcher = start("watch", "site")
        try:
            reports = [(id, rng.randrange(1, 30), random_votes(500)) for id in rng.sample(busy, 40)]
            write_reports("site/inbox/.upload", reports)
            os.rename("site/inbox/.upload", f"site/inbox/{number}.csv")
            time.sleep(rng.random() * 0.25)
            if number == 24:
                wait_until(lambda: not os.listdir("site/inbox") + os.listdir("site/working"))
            assert watcher.poll() is None, "the watcher stopped by itself"
        finally:
            watcher.kill()
            watcher.wait()


def read_while_the_watcher_is_killed():
    os.mkdir("site/inbox")
    with ThreadPoolExecutor() as pool:
        sending = pool.submit(send_late_and_wild_reports)
        earlier = {}
        while not sending.done():
            counted = check_root(current_root())
            for id, report in earlier.items():
                assert counted[id] == report or counted[id][0] > report[0], f"{id} went back"
            earlier = counted
        sending.result()

    assert check_root(current_root()) == newest


def withdraw_a_mistake():
    """Kills the first tries. Readers see the report everywhere or nowhere."""
    write_reports("mistake.csv", [("p9", 50, [7, 8, 9])])
    run("submit", "site", "mistake.csv")
    mistaken, before = dict(newest), identities()
    del newest["p9"]
    for delay in [0.01, 0.03, 0.05]:
        process = start("withdraw", "site", "p9")
        time.sleep(delay)
        process.kill()
        process.wait()
        assert check_root(current_root()) in [mistaken, newest]

    run("withdraw", "site", "p9")
    after = identities()
    assert check_root(current_root()) == newest
    assert len(after.keys() - before.keys()) == 3 and before.items() <= after.items()


def prune():
    run("prune", "site", "--keep", "2")
    roots = [name for name in os.listdir(PUBLIC / "roots") if not name.startswith(".")]
    assert len(roots) == 2
    for name in roots:
        check_root(f"roots/{name}")


def repair():
    root = current_root()
    lost = {root} | {link["file"] for link in read_page(root)["parts"][::2]}
    lost.add(read_page(read_page(root)["parts"][0]["file"])["parts"][0]["file"])
    for number, file in enumerate(sorted(lost)):
        if number == 0:
            os.truncate(PUBLIC / file, 2**40)  # It's sparse, and larger than memory.
        else:
            (PUBLIC / file).unlink()

    printed = run("recover", "site")
    assert re.match(rf"repaired root \d+: {len(lost)} written\n", printed), printed
    assert current_root() == root and check_root(root) == newest


def change_numbers(status):
    return {int(number) for number in re.findall(r"^change (\d+):", status, re.MULTILINE)}


def restore(backup):
    """Goes on from a backup whose root has been pruned, and kills the first tries."""
    root, before, status = current_root(), identities(), run("status", "site")
    Path("site/ledger").write_bytes(backup)
    for delay in [0.005, 0.02, 0.05]:
        process = start("recover", "site", "--from-published")
        time.sleep(delay)
        process.kill()
        process.wait()

    restored = run("recover", "site", "--from-published")
    assert restored.splitlines()[:2] == status.splitlines()[:2]
    assert current_root() == root and identities() == before
    raised = change_numbers(restored) - change_numbers(status)
    assert raised and min(raised) > max(change_numbers(status))

    # The backup is from before the mistake, so it can't tell that from the real return.
    assert "p9 revision 50: held back" in run("submit", "site", "mistake.csv", exit_code=3)
    write_reports("last.csv", [("p7", 99, [3, 2, 1])])
    assert ": 3 written" in run("submit", "site", "last.csv")
    assert check_root(current_root()) == newest


set_up()
kill_in_the_middle_of_a_large_batch()
early_backup = Path("site/ledger").read_bytes()
one_correction_writes_three_files()
read_while_the_watcher_is_killed()
withdraw_a_mistake()
prune()
repair()
restore(early_backup)
