"""Draws a sample manga page as a raw PBM file.

usage: python3 draw_page.py OUT.pbm [WIDTH HEIGHT]

The default size is B4 at 600 dpi.
"""
import argparse
import math
import random


class Page:
    """Each row is one integer, with the leftmost pixel in its highest bit."""

    def __init__(self, width, height):
        self.width, self.height = width, height
        self.bits = (width + 7) // 8 * 8
        self.tone = [0] * height
        self.lines = [0] * height

    def run(self, left, right):
        left, right = max(round(left), 0), min(round(right), self.width)
        return ((1 << (right - left)) - 1) << (self.bits - right) if left < right else 0

    def rows(self, top, bottom):
        return range(max(round(top), 0), min(round(bottom), self.height))

    def box(self, left, top, right, bottom):
        return {y: self.run(left, right) for y in self.rows(top, bottom)}

    def oval(self, x, y, across, down):
        def half(row):
            return across * math.sqrt(max(1 - ((row - y) / down) ** 2, 0))

        return {row: self.run(x - half(row), x + half(row)) for row in self.rows(y - down, y + down)}

    def ink(self, area):
        for y, pixels in area.items():
            self.lines[y] |= pixels

    def shade(self, area, pattern):
        """Replaces what's in the area with a pattern, which gives a row's pixels."""
        for y, pixels in area.items():
            self.lines[y] &= ~pixels
            self.tone[y] = self.tone[y] & ~pixels | pattern(y) & pixels

    def dots(self, radius, period=14):
        """Round dots on a diagonal grid, which is 60 lines to the inch at 600 dpi."""

        def is_ink(x, y):
            return any(
                math.hypot((x + shift) % period - period / 2, (y + shift) % period - period / 2) <= radius
                for shift in (0, period // 2)
            )

        tiles = ["".join("01"[is_ink(x, y)] for x in range(period)) for y in range(period)]
        rows = [int((tile * (self.bits // period + 1))[: self.bits], 2) for tile in tiles]
        return lambda y: rows[y % period]

    def grain(self):
        """Sand tone, in ragged clumps."""
        rng, above = random.Random(1), 0

        def row(_):
            nonlocal above
            seeds = -1
            for _ in range(5):
                seeds &= rng.getrandbits(self.bits)
            pixels = seeds | seeds >> 1 | above | above >> 1 & rng.getrandbits(self.bits)
            above = seeds
            return pixels

        return row

    def save(self, path, rows):
        with open(path, "wb") as file:
            file.write(b"P4\n%d %d\n" % (self.width, self.height))
            file.writelines(row.to_bytes(self.bits // 8, "big") for row in rows)


def paper(_):
    return 0


def draw_panel(page, left, top, right, bottom, background):
    """A face with a shadow, and a speech balloon that holds an ellipsis."""
    page.ink(page.box(left, top, right, bottom))
    page.shade(page.box(left + 12, top + 12, right - 12, bottom - 12), background)

    size = min(right - left, bottom - top) * 0.3
    x, y = left + (right - left) * 0.38, top + (bottom - top) * 0.6
    page.ink(page.oval(x, y, size * 0.85, size))
    page.shade(page.oval(x, y, size * 0.85 - 6, size - 6), page.dots(2.3))
    page.shade(page.oval(x - size * 0.1, y, size * 0.7, size * 0.85), paper)
    page.ink(page.oval(x, y - size * 0.72, size * 0.8, size * 0.36))
    page.ink(page.box(x - size * 0.25, y + size * 0.5, x + size * 0.05, y + size * 0.5 + 4))
    for eye in (x - size * 0.4, x + size * 0.2):
        page.ink(page.oval(eye, y, size * 0.1, size * 0.16))

    x, y = left + (right - left) * 0.8, top + (bottom - top) * 0.28
    page.ink(page.oval(x, y, size * 0.4, size * 0.6))
    page.shade(page.oval(x, y, size * 0.4 - 4, size * 0.6 - 4), paper)
    for i in range(-3, 3):
        page.ink(page.oval(x, y + 10 + 20 * i, 4, 4))


def draw(width, height):
    page = Page(width, height)
    left, middle, right = width * 0.07, width * 0.5, width * 0.93
    draw_panel(page, left, height * 0.05, right, height * 0.5, page.dots(3))
    draw_panel(page, left, height * 0.52, middle - width * 0.01, height * 0.95, page.grain())
    draw_panel(page, middle + width * 0.01, height * 0.52, right, height * 0.95, paper)
    return page


if __name__ == "__main__":
    parser = argparse.ArgumentParser(description="Draws a sample manga page.")
    parser.add_argument("out")
    parser.add_argument("width", type=int, nargs="?", default=6071)
    parser.add_argument("height", type=int, nargs="?", default=8598)
    options = parser.parse_args()
    page = draw(options.width, options.height)
    page.save(options.out, (tone | lines for tone, lines in zip(page.tone, page.lines)))
