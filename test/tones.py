#!/usr/bin/env python3
"""Gathers B4 pages of 250 different tones side by side, which README.md gives 16 seconds."""
import hashlib
import random
import sys

sys.dont_write_bytecode = True
from program import pack, run

MAX_SECONDS = 16


def cells(width, height, is_dot):
    return "/".join("".join("x" if is_dot(x, y) else "." for x in range(width)) for y in range(height))


def place(i):
    return f"{i % 14 * 860} {i // 14 * 950} 840 930"


def square_dots(i):
    period, size = 20 + i % 15, 2 + i // 15
    return f"black {cells(period, period, lambda x, y: x < size and y < size)}\narea rect {place(i)}"


def round_dots(i):
    """These come in both inks, and each is masked to an oval."""
    period, radius = 20 + i % 15, 2 + i // 15 / 2
    dots = cells(period, period, lambda x, y: (x - period / 2) ** 2 + (y - period / 2) ** 2 < radius ** 2)
    return f"{['black', 'white'][i % 2]} {dots}\narea rect {place(i)}\nmask oval {place(i)}"


def fine_noise(i):
    return noise(i, 4, 8)


def coarse_noise(i):
    return noise(i, 33, 64)


def noise(i, smallest, largest):
    rng = random.Random(i)
    width, height = (smallest + int(rng.random() * (largest - smallest + 1)) for _ in range(2))
    return f"black {cells(width, height, lambda x, y: rng.random() < 0.3)}\narea rect {place(i)}"


# Each digest is of the file and the report that come of trying every merge in full.
PAGES = {
    square_dots: "205539b29d359d93",
    round_dots: "943018158dcd3776",
    fine_noise: "ad6d08f85fbdc823",
    coarse_noise: "240eed28c790af95",
}

for tone, expected in PAGES.items():
    pack("page 12142 17197\n" + "".join(f"tone T{i} {tone(i)}\n" for i in range(250)), MAX_SECONDS)
    report = run("reduce", "page.mlp", "light.mlp", "--gather", max_seconds=MAX_SECONDS)
    with open("light.mlp", "rb") as file:
        digest = hashlib.sha256(file.read() + report.encode()).hexdigest()[:16]
    assert digest == expected, (tone.__name__, digest)
