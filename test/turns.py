#!/usr/bin/env python3
"""Has editors withdraw reports beside a watcher that always has a next batch, on $PROGRAM."""
import fcntl
import os
import re
import subprocess
import time
from concurrent.futures import ThreadPoolExecutor
from pathlib import Path

PROGRAM = os.environ["PROGRAM"]
COUNT = int(os.environ.get("PRECINCTS", 10000))
EDITORS = 8
HEADER = "precinct,revision,Ada,Bo\n"


def run(*arguments):
    return subprocess.run([PROGRAM, *arguments], check=True, capture_output=True, text=True).stdout


def set_up():
    rows = (f"p{n},c{n // 60},d{n // 414},100\n" for n in range(COUNT))
    Path("precincts.csv").write_text("precinct,county,district,registered\n" + "".join(rows))
    run("init", "site", "precincts.csv", "Ada", "Bo")
    Path("mistakes.csv").write_text(HEADER + "".join(f"p{n},1,9,8\n" for n in range(EDITORS)))
    run("submit", "site", "mistakes.csv")
    os.mkdir("site/inbox")


def send_until(condition):
    deadline = time.monotonic() + 300
    while not condition():
        assert time.monotonic() < deadline, "timed out"
        revision = time.monotonic_ns()
        Path("site/inbox/.upload").write_text(f"{HEADER}p{EDITORS},{revision},1,2\n")
        os.rename("site/inbox/.upload", f"site/inbox/{revision}.csv")
        time.sleep(0.02)


def current_root():
    return int(re.match(r"roots/(\d+)", os.readlink("site/public/current.json"))[1])


def withdraw(number):
    """Returns the root that the withdrawal made."""
    return int(re.search(r"published root (\d+)", run("withdraw", "site", f"p{number}"))[1])


def withdraw_behind_a_long_run():
    """They all wait for a run that has the site for 5 s, and then the watcher has more to do."""
    send_until(lambda: current_root() > 3)
    with ThreadPoolExecutor(EDITORS) as pool:
        long_run = os.open("site", os.O_RDONLY)
        fcntl.flock(long_run, fcntl.LOCK_EX)
        first, end = current_root(), time.monotonic() + 5
        withdrawals = [pool.submit(withdraw, number) for number in range(EDITORS)]
        send_until(lambda: time.monotonic() > end)
        os.close(long_run)
        send_until(lambda: all(withdrawal.done() for withdrawal in withdrawals))

    last = max(withdrawal.result() for withdrawal in withdrawals)
    batches = last - first - EDITORS
    assert batches <= 3, f"{batches} of the watcher's batches went ahead of a withdrawal"
    send_until(lambda: current_root() > last)


set_up()
watcher = subprocess.Popen([PROGRAM, "watch", "site"], stdout=subprocess.DEVNULL)
try:
    withdraw_behind_a_long_run()
finally:
    watcher.kill()
    watcher.wait()
