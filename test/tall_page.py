#!/usr/bin/env -S python3 -B
"""Checks that a taller page takes no more memory, by running each command on two heights.

The taller page has 896 more strips, and its file is 112 MB larger. A command that kept as little as
40 KB for each strip would fail. Nothing is limited, and the peaks are only compared with each other.
"""
import os
import shutil
import sys

from helpers import draw_page, start

NOISE = 16 << 20
RSS_UNIT = 1 if sys.platform == "darwin" else 1024


def peak_memory(expected_output, *arguments):
    with start(*arguments, stderr=None) as run:
        output = run.stdout.read()
        _, status, usage = os.wait4(run.pid, 0)
    assert status == 0 and output.startswith(expected_output), (arguments, status, output)
    return usage.ru_maxrss * RSS_UNIT


def peak_of_comparing():
    os.mkdir("copies")
    os.rename("page.pbm", "copies/a.pbm")
    shutil.copy("copies/a.pbm", "copies/b.pbm")
    peak = peak_memory("a.pbm -> p009.pbm\nb.pbm -> p009-r2-1.pbm\n", "restore", "copies")
    shutil.rmtree("copies")
    return peak


def peaks(picture, copies):
    # A child's peak counts this process's memory too, so the page is never held here whole.
    with open("page.pbm", "wb") as file:
        file.write(b"P4\n2048 %d\n" % (2048 * copies))
        for _ in range(copies):
            file.write(picture)

    labeled = "page.pbm: page 9, revision 2"
    return {
        "write": peak_memory(labeled, "write", "page.pbm", "--page", "9", "--revision", "2"),
        "read": peak_memory(labeled, "read", "page.pbm"),
        "prices": peak_memory("", "prices", "page.pbm", "--out", os.devnull),
        "restore": peak_of_comparing(),
    }


sample = draw_page.draw(2048, 2048)
picture = b"".join((tone | lines).to_bytes(256, "big") for tone, lines in zip(sample.tone, sample.lines))
short, tall = peaks(picture, 32), peaks(picture, 256)
for command in short:
    assert tall[command] <= short[command] + NOISE, (command, short, tall)
