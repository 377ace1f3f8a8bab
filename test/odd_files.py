#!/usr/bin/env python3
"""Runs the built program on links, a pipe, a folder and a name that tries to forge a line."""
import os
import subprocess
import sys
from pathlib import Path

sys.dont_write_bytecode = True
sys.path.insert(0, os.path.join(os.path.dirname(os.path.abspath(__file__)), "..", "demo"))
import draw_page


def run(*arguments):
    result = subprocess.run([os.environ["PROGRAM"], *arguments], capture_output=True, text=True, timeout=60)
    return result.returncode, result.stdout, result.stderr


def write(name):
    return run("write", name, "--page", "4", "--revision", "1")


sample = draw_page.draw(800, 800)
sample.save("page.pbm", (tone | lines for tone, lines in zip(sample.tone, sample.lines)))
unlabeled = Path("page.pbm").read_bytes()
os.link("page.pbm", "hard.pbm")
os.symlink("page.pbm", "soft.pbm")

# A symbolic link is followed, and another hard link keeps the old page.
assert write("soft.pbm")[0] == 0
assert os.readlink("soft.pbm") == "page.pbm"
assert run("read", "page.pbm") == (0, "page.pbm: page 4, revision 1\n", "")
assert Path("hard.pbm").read_bytes() == unlabeled

# The picture of prices can't replace the page under another name.
labeled = Path("page.pbm").read_bytes()
for out in ["soft.pbm", "./page.pbm"]:
    assert run("prices", "page.pbm", "--out", out) == (2, "", "tonelabel: --out is an input\n")
    assert Path("page.pbm").read_bytes() == labeled

os.mkdir("folder")
os.mkfifo("pipe")
for name in ["folder", "pipe"]:
    for code, output, errors in [write(name), run("read", name)]:
        assert (code, output) == (2, "") and errors.startswith(f"tonelabel: {name}: "), (name, code, errors)

forged = "a\nb.pbm: page 9, revision 9"
os.rename("page.pbm", forged)
code, output, _ = run("read", forged)
assert code == 0 and output.count("\n") == 1 and output.endswith(": page 4, revision 1\n"), output
