#!/usr/bin/env -S python3 -B
"""Runs the built program on links, pipes, streams, a folder and a name that tries to forge a line."""
import os
from pathlib import Path

from helpers import run, small_page


def write(name):
    return run("write", name, "--page", "4", "--revision", "1")


unlabeled = small_page()
Path("page.pbm").write_bytes(unlabeled)
os.link("page.pbm", "hard.pbm")
os.symlink("page.pbm", "soft.pbm")

# A symbolic link is followed, and another hard link keeps the old page.
assert write("soft.pbm")[0] == 0
assert os.readlink("soft.pbm") == "page.pbm"
assert run("read", "page.pbm") == (0, "page.pbm: page 4, revision 1\n", "")
assert Path("hard.pbm").read_bytes() == unlabeled

# The picture of prices can't replace the page under another name.
labeled = Path("page.pbm").read_bytes()
for out in ["soft.pbm", "./page.pbm"]:
    assert run("prices", "page.pbm", "--out", out) == (2, "", "tonelabel: --out is an input\n")
    assert Path("page.pbm").read_bytes() == labeled

# Nor can it replace another page, however that's named. A link to a picture or to nothing is followed.
Path("dot.pbm").write_bytes(b"P4\n1 2\n\xc3\x80")
picture = "P5\n# tonelabel prices\n1 2\n255\n\0\0"
os.link("page.pbm", "final page.pbm")
for out in ["page.pbm", "soft.pbm", "final page.pbm", os.path.abspath("page.pbm")]:
    refusal = f"tonelabel: {out}: it isn't a picture of prices, so it won't be replaced\n"
    assert run("prices", "dot.pbm", "--out", out) == (2, "", refusal)
    assert Path(out).read_bytes() == labeled

os.symlink("prices.pgm", "soft.pgm")
for page in ["page.pbm", "dot.pbm"]:
    assert run("prices", page, "--out", "soft.pgm") == (0, "", "")
assert os.path.islink("soft.pgm") and Path("prices.pgm").read_text() == picture


def draw_with_log(out, stream):
    Path("log").write_text("earlier\n")
    with open("log", "a") as log:
        code = run("prices", "dot.pbm", "--out", out, **{stream: log})[0]
    return code, Path("log").read_text()


# A stream that the shell adds to a file still takes the picture. By its own name, that file is refused.
for out, stream in [
    ("/dev/stdout", "stdout"),
    ("/dev/fd/1", "stdout"),
    ("/dev/stderr", "stderr"),
    ("/dev/fd/2", "stderr"),
]:
    assert draw_with_log(out, stream) == (0, "earlier\n" + picture), out
assert draw_with_log("log", "stdout") == (2, "earlier\n")
assert run("prices", "dot.pbm", "--out", "/dev/stdout") == (0, picture, "")
assert run("prices", "dot.pbm", "--out", os.devnull) == (0, "", "")

os.mkfifo("pipe")
reader = os.open("pipe", os.O_RDONLY | os.O_NONBLOCK)
assert run("prices", "dot.pbm", "--out", "pipe") == (0, "", "")
assert os.read(reader, 100) == picture.encode()
os.close(reader)

os.mkdir("folder")
for name in ["folder", "pipe"]:
    for code, output, errors in [write(name), run("read", name)]:
        assert (code, output) == (2, "") and errors.startswith(f"tonelabel: {name}: "), (name, code, errors)

forged = "a\nb.pbm: page 9, revision 9"
os.rename("page.pbm", forged)
code, output, _ = run("read", forged)
assert code == 0 and output.count("\n") == 1 and output.endswith(": page 4, revision 1\n"), output
