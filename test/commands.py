# Runs the built program, $PROGRAM, for the scripts beside this file.
import csv
import os
import subprocess
import time


def stager(*arguments, exit_code=0):
    """Returns what the command prints, or its error if it's meant to fail."""
    start = time.monotonic()
    done = subprocess.run([os.environ["PROGRAM"], *arguments], capture_output=True, text=True)
    assert done.returncode == exit_code, done.stderr
    print(f"{arguments[0]}: {time.monotonic() - start:.1f} s")
    return done.stderr if exit_code == 2 else done.stdout


def preview(rows, exit_code=0):
    """The sheet has a `replaces` column if the rows have a seventh cell."""
    header = ["id", "parent", "file", "pages", "decision", "redacted_file", "replaces"]
    with open("sheet.csv", "w", newline="") as sheet:
        csv.writer(sheet).writerows([header[: len(rows[0])], *rows])
    return stager("preview", "case", "sheet.csv", "docs", exit_code=exit_code)


def issue(rows):
    stager("issue", "case", "sheet.csv", "docs", "--approve", preview(rows).split()[-1])
