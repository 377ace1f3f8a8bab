#!/usr/bin/env python3
"""Runs the built program with a standard output that can't be written."""
import os
import subprocess
import sys
from pathlib import Path

sys.dont_write_bytecode = True
sys.path.insert(0, os.path.join(os.path.dirname(os.path.abspath(__file__)), "..", "demo"))
import draw_page

FULL = "tonelabel: standard output: the disk is full\n"


def run(*arguments, output=subprocess.DEVNULL):
    command = [os.environ["PROGRAM"], *arguments]
    result = subprocess.run(command, stdout=output, stderr=subprocess.PIPE, text=True, timeout=60)
    return result.returncode, result.stderr


def labeled(page, revision):
    assert run("write", "page.pbm", "--page", str(page), "--revision", str(revision))[0] == 0
    return Path("page.pbm").read_bytes()


def check_work_is_kept():
    first, _, second = labeled(1, 1), labeled(1, 2), labeled(1, 1)
    os.mkdir("differing")
    Path("differing/a.pbm").write_bytes(first)
    Path("differing/b.pbm").write_bytes(second)
    with open("/dev/full", "w") as full:
        result = run("restore", "differing", output=full)
        assert result == (2, FULL), result
        assert sorted(os.listdir("differing")) == ["p001-r1-1.pbm", "p001-r1-2.pbm"]
        assert run("write", "page.pbm", "--page", "7", "--revision", "3", output=full) == (2, FULL)
    read = subprocess.check_output([os.environ["PROGRAM"], "read", "page.pbm"], timeout=60)
    assert read == b"page.pbm: page 7, revision 3\n"


if not os.path.exists("/dev/full"):
    Path(os.environ["SKIP_FILE"]).write_text("there's no /dev/full")
    sys.exit()

sample = draw_page.draw(800, 800)
sample.save("page.pbm", (tone | lines for tone, lines in zip(sample.tone, sample.lines)))
check_work_is_kept()
