#!/usr/bin/env python3
"""Opens a table of 25 rounds, 10,000 grants to hires and as many to the founder, visits each screen,
saves a copy, and kills the program once it has saved a change there."""
import fcntl
import json
import os
import pty
import select
import struct
import subprocess
import tempfile
import termios
import time

GRANTS = 10_000
ROUNDS = 25
ENTRIES = 1 + 2 * GRANTS + ROUNDS
SECONDS_TO_WAIT = 30


def large_table():
    entries = [{"shares": {"owner": "Ada", "count": 100_000_000}}]
    for n in range(GRANTS):
        schedule = {"start": f"{2000 + n % ROUNDS}-06-01", "months": 48, "cliff_months": 12}
        grant = {"options": 1000, "schedule": schedule, "exercise_price": n / 1000}
        entries += [{"grant": {"owner": owner, **grant}} for owner in ("Ada", f"Hire {n}")]
    for n in range(ROUNDS):
        terms = {"valuation": 10_000_000 * (n + 1), "investment": 1_000_000, "reserve": 10}
        date = f"{2000 + n}-01-01"
        entries.append({"round": {"name": f"R{n}", "investor": "Fund", "date": date, "terms": terms}})
    return {"entries": entries}


def saved_table(name):
    with open(name) as file:
        return json.load(file)


def press(terminal, keys, is_done):
    started, output = time.monotonic(), b""
    os.write(terminal, keys)
    while not is_done(output):
        assert time.monotonic() - started < SECONDS_TO_WAIT, f"after {keys}, it drew {output}"
        if select.select([terminal], [], [], 0.05)[0]:
            output += os.read(terminal, 65536)
    print(f"{keys}: {time.monotonic() - started:.2f} s")


with open("large.json", "w") as file:
    json.dump(large_table(), file)

# Only the built program shows that the limits let a copy leave the working folder.
elsewhere = tempfile.TemporaryDirectory()
copy = os.path.join(elsewhere.name, "copy.json")

terminal, device = pty.openpty()
fcntl.ioctl(device, termios.TIOCSWINSZ, struct.pack("HHHH", 24, 80, 0, 0))
program = subprocess.Popen(
    [os.environ["PROGRAM"], "large.json"],
    stdin=device,
    stdout=device,
    env={**os.environ, "TERM": "xterm"},
)
try:
    press(terminal, b"", lambda output: b"R24" in output)
    press(terminal, b"2", lambda output: b"cliff" in output)
    press(terminal, b"p1b\r2024-12-31\r", lambda output: b"Unearned" in output)
    press(terminal, b"o", lambda output: b"Receives" in output)
    press(terminal, b"sZed\r7\r", lambda _: len(saved_table("large.json")["entries"]) == ENTRIES + 1)
    press(terminal, f"c{copy}\r".encode(), lambda output: b"Saved a copy" in output)
    assert saved_table(copy) == saved_table("large.json")
    press(terminal, b"u", lambda _: len(saved_table(copy)["entries"]) == ENTRIES)
finally:
    program.kill()
    program.wait()

assert len(saved_table("large.json")["entries"]) == ENTRIES + 1
assert saved_table("large.json")["sale"] == {"price": 1_000_000_000, "date": "2024-12-31"}
