#!/usr/bin/env python3
# Claws back files from many blacked-out archives with the built program, $PROGRAM, and one from
# very deep inside another. An argument sets the number of archives, and that depth.
import csv
import os
import sys
from pathlib import Path

from commands import issue, preview, stager

COUNT = int(sys.argv[1]) if len(sys.argv) > 1 else 1000


def row(id, parent, decision, version="", replaces=None):
    for name in filter(None, [f"{id}.txt", version]):
        Path("docs", name).write_text(name)
    return [id, parent, f"{id}.txt", 1, decision, version, page(replaces) if replaces else ""]


def page(number):
    return f"P-{number:07}"


os.mkdir("docs")
stager("init", "case", "--prefix", "P")

# Each message has one attachment, except that the last has a chain of them. Every row takes a page.
first, second = [], []
for n in range(COUNT):
    first.append(row(f"M{n}", "", "redact", f"v{n}.zip"))
    second.append(row(f"M{n}", "", "release", replaces=len(first)))
    parent = f"M{n}"
    for depth in range(COUNT if n == COUNT - 1 else 0):
        between = row(f"B{depth}", parent, "release")
        first.append(between)
        second.append(between)
        parent = between[0]
    first.append(row(f"A{n}", parent, "release"))
    second.append(row(f"A{n}", parent, "withhold", replaces=len(first)))

issue(first)

# While a row withholds the deepest file, no other message can forward the archive that has it.
last = COUNT - 1
forwarded = [row(f"A{last}", "", "withhold"), row("F", "", "redact", f"v{last}.zip")]
assert f"has A{last}.txt" in preview(forwarded, exit_code=2)

issue(second)
recalls = csv.DictReader(Path("case/deliveries/VOL002/recalls.csv").open())
expected = [page(at + 1) for at, each in enumerate(first) if not each[0].startswith("B")]
assert [line["first_page"] for line in recalls] == expected
assert "is recalled" in preview(forwarded, exit_code=1)

Path("case/deliveries").rename("handed-over")
stager("rebuild", "case", "VOL001", "docs", exit_code=2)
stager("rebuild", "case", "VOL002", "docs")
