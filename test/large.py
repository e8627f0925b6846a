#!/usr/bin/env python3
# Issues a large case in two installments with the built program, $PROGRAM, and checks every file
# that's delivered. Then it claws back every blacked-out version, and rebuilds the deliveries. An
# argument sets the number of messages.
import csv
import hashlib
import os
import sys
from pathlib import Path

from commands import issue, stager

MESSAGES = int(sys.argv[1]) if len(sys.argv) > 1 else 1000


def document(name, contents):
    Path("docs", name).write_text(contents)
    return name


def tree(folder):
    return {path.relative_to(folder): path.is_dir() or path.read_bytes() for path in folder.rglob("*")}


def check_rebuild(name):
    delivery = Path("case/deliveries", name)
    handed_over = delivery.rename(name)
    stager("rebuild", "case", name, "docs")
    assert tree(delivery) == tree(handed_over)


os.mkdir("docs")
rows = [["big", "", document("big.pdf", "x" * 50_000_000), 9000, "release", ""]]
for n in range(MESSAGES):
    redacted = document(f"r{n}.pdf", f"###### {n}")
    rows += [
        [f"M{n}", "", document(f"m{n}.txt", f"message {n}"), 2, "release", ""],
        [f"A{n}", f"M{n}", document(f"a{n}.pdf", f"SECRET {n}"), 3, "redact", redacted],
        [f"B{n}", f"A{n}", document(f"b{n}.pdf", f"SECRET advice {n}"), 7, "withhold", ""],
    ]

stager("init", "case", "--prefix", "P")
issue(rows[: 1 + 3 * (MESSAGES // 2)])
issue(rows)

next_page = 1
for delivery in sorted(Path("case/deliveries").iterdir()):
    for line in csv.DictReader((delivery / "index.csv").open()):
        assert line["first_page"] == f"P-{next_page:07}", line
        next_page += int(line["pages"])
        contents = (delivery / line["file"]).read_bytes()
        assert b"SECRET" not in contents, line
        if line["treatment"] != "withheld":
            assert hashlib.sha256(contents).hexdigest() == line["sha256"], line

assert next_page == 1 + 9000 + 6 * MESSAGES
check_rebuild("VOL001")

versions = {f"A{n}": f"P-{9003 + 6 * n:07}" for n in range(MESSAGES)}
for row in rows:
    row[4:] = ["withhold", "", versions[row[0]]] if row[0] in versions else [*row[4:], ""]
issue(rows)

clawback = Path("case/deliveries/VOL003")
recalls = list(csv.DictReader((clawback / "recalls.csv").open()))
assert [line["first_page"] for line in recalls] == list(versions.values())
for n, line in enumerate(recalls):
    assert Path("case/deliveries", line["installment"], line["file"]).read_text() == f"###### {n}"

assert len(list(csv.DictReader((clawback / "replacements.csv").open()))) == 3 * MESSAGES
assert stager("status", "case").count("Recall: ") == MESSAGES
assert stager("preview", "case", "sheet.csv", "docs").endswith("There's nothing to issue.\n")

check_rebuild("VOL003")
Path("case/deliveries/VOL002").rename("VOL002")
stager("rebuild", "case", "VOL002", "docs", exit_code=2)
assert not Path("case/deliveries/VOL002").exists()
