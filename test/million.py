#!/usr/bin/env python3
"""Surveys a few giant recordings beside a folder of a million tables, and lists every share."""
import math
import os
import subprocess

PROGRAM = os.environ["PROGRAM"]
GIB = 1 << 30

os.makedirs("tree/raw")
os.makedirs("tree/tables")
recordings = ["tree/raw/%d" % k for k in range(4)]
for recording in recordings:
    with open(recording, "wb") as sparse:
        sparse.truncate(80 * GIB)

# Hard links are much quicker to make than files, and each is priced as an entry of its own.
tables = ["tree/tables/%07d" % k for k in range(1_000_000)]
for k, table in enumerate(tables):
    if k % 1000 == 0:
        open(table, "wb").close()
    else:
        os.link(tables[k - k % 1000], table)

plan = subprocess.check_output([PROGRAM, "survey", "tree", "--nodes", "15"], text=True)
rows = [line.split("\t") for line in plan.splitlines()[1:]]
costs = [int(row[3]) for row in rows]

# Three recordings take a node each. The last one (81,921 MiB), the tables and their folder
# (1,000,001 MiB) are spread over the other twelve.
assert max(costs) == math.ceil((81_921 + 1_000_001) / 12) << 20, costs
assert min(costs) >= 80 * GIB, costs

listed = []
for _, start, end, _, entry_count, _ in rows:
    share = subprocess.check_output([PROGRAM, "list", "tree", start, end], text=True).splitlines()
    assert len(share) == int(entry_count)
    listed += share
assert listed == ["tree", "tree/raw", *recordings, "tree/tables", *tables]

# A spare node takes over a share that's the whole tree, early or late.
for done in [0, 630_000]:
    command = [PROGRAM, "list", "tree", ".", "end", "--after", tables[done]]
    assert subprocess.check_output(command, text=True).splitlines() == tables[done + 1:]

# Nine tables in ten are left out, and the rest are one observation. A pattern that would take a
# simple matcher for ever, or 100,000 steps for each name, changes nothing.
patterns = ["--observation", "t*s", "--exclude", "*" * 100_000 + "0*" * 40 + "x"]
for digit in "123456789":
    patterns += ["--exclude", "0?*" + digit]
subprocess.run([PROGRAM, "survey", "tree", "--nodes", "15", "--out", "plan", *patterns], check=True)
shares = [
    subprocess.check_output([PROGRAM, "paths", "tree", "plan", str(share)], text=True).splitlines()
    for share in range(1, 16)
]
assert ["tree/tables", *tables[::10]] in shares
assert sum(shares, []) == ["tree", "tree/raw", *recordings, "tree/tables", *tables[::10]]
