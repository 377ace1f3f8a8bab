#!/usr/bin/env -S python3 -B
"""Runs the built program on B4 pages at 600 and 1200 dpi.

The label is also read here, straight from the format in README.md, so a change that would lose the
labels in existing pages fails this test.
"""
import os
import struct
import zlib

from helpers import draw_page, run

WORD = (1 << 64) - 1


def mix(seed):
    n = (seed + 0x9E3779B97F4A7C15) & WORD
    n = ((n ^ n >> 30) * 0xBF58476D1CE4E5B9) & WORD
    n = ((n ^ n >> 27) * 0x94D049BB133111EB) & WORD
    return n ^ n >> 31


def column(group):
    r = mix(2**32 + group)
    return (1 + r % 255) << min(max((r >> 32) % 65 - 4, 0), 56)


def sums(page, rows):
    odd_groups = 0
    for y, row in enumerate(rows):
        # Reversed, so that pixel x is bit x.
        pixels = int(format(row, f"0{page.bits}b")[: page.width][::-1], 2) << 8 * (mix(y) % 1024)
        while pixels:
            odd_groups ^= pixels & ((1 << 8192) - 1)
            pixels >>= 8192
    total = 0
    for group in range(8192):
        if odd_groups >> group & 1:
            total ^= column(group)
    return total


def load(page, path):
    with open(path, "rb") as file:
        assert file.readline() + file.readline() == b"P4\n%d %d\n" % (page.width, page.height)
        rows = [int.from_bytes(file.read(page.bits // 8), "big") for _ in range(page.height)]
        assert file.read() == b""
    return rows


def check_labeling(page):
    before = [tone | lines for tone, lines in zip(page.tone, page.lines)]
    page.save("page.pbm", before)
    assert run("read", "page.pbm")[0] == 1
    code, written, errors = run("write", "page.pbm", "--page", "212", "--revision", "3")
    assert (code, errors) == (0, ""), errors

    os.rename("page.pbm", "final final.pbm")
    assert run("read", "final final.pbm") == (0, "final final.pbm: page 212, revision 3\n", "")
    after = load(page, "final final.pbm")
    fields = struct.pack("<HH", 212, 3)
    assert sums(page, after).to_bytes(8, "little") == fields + struct.pack("<I", zlib.crc32(fields))

    flips = [
        (page.bits - 1 - bit, y)
        for y, (old, new) in enumerate(zip(before, after))
        if old != new
        for bit in range(page.bits)
        if (old ^ new) >> bit & 1
    ]
    assert written.startswith(f"page.pbm: page 212, revision 3 ({len(flips)} flips, cost "), written
    assert len(flips) <= 16
    for x, y in flips:
        # The drawing knows which ink is line art, and that the grain is in the lower left panel.
        assert not any(page.lines[near] & page.run(x - 16, x + 17) for near in page.rows(y - 16, y + 17))
        assert x < page.width / 2 and y > page.height / 2, (x, y)


def check_refusal(page):
    page.save("lines.pbm", page.lines)
    refusal = "tonelabel: lines.pbm: too little shading to hold this label\n"
    assert run("write", "lines.pbm", "--page", "1", "--revision", "1") == (1, "", refusal)
    assert load(page, "lines.pbm") == page.lines


for width, height in [(6071, 8598), (12142, 17196)]:
    sample = draw_page.draw(width, height)
    check_labeling(sample)
    check_refusal(sample)

assert sorted(os.listdir()) == ["final final.pbm", "lines.pbm"], os.listdir()
