#!/usr/bin/env python3
"""Reduces pages of 500 layers with the built program, and compares the pixels before and after."""
import filecmp
import os
import subprocess
import sys

sys.dont_write_bytecode = True
import mlp
import weekly

VIEWS = ["everything", "artwork", "lettering"]


def run(*arguments):
    command = [os.environ["PROGRAM"], *arguments, "--replace"]
    return subprocess.run(command, check=True, stdout=subprocess.PIPE, text=True).stdout


def reduce_page(width, height, seed):
    with open("page.sketch", "w") as file:
        file.write(weekly.sketch(width, height, seed))
    run("pack", "page.sketch", "page.mlp")
    before, after = run("reduce", "page.mlp", "light.mlp").splitlines()[:2]
    assert before.startswith("Before: 504 layers"), before
    assert int(after.split()[1]) <= 36, after  # A panel needs its group and five layers at most.
    assert os.path.getsize("light.mlp") < os.path.getsize("page.mlp")


# These are small enough for the second renderer.
for seed in range(4):
    reduce_page(701, 997, seed)
    original, reduced = mlp.Page("page.mlp"), mlp.Page("light.mlp")
    for view in VIEWS:
        expected = original.render(view)
        assert any(expected) and reduced.render(view) == expected, (seed, view)
        run("render", "light.mlp", "light.png", "--show", view)
        assert mlp.read_png("light.png") == expected, (seed, view)

# B4 paper at 1,200 dpi, and then the widest and the tallest pages that the format can hold.
for width, height in [(12_142, 17_197), (65_535, 999), (999, 65_535)]:
    reduce_page(width, height, 0)
    for view in VIEWS:
        run("render", "page.mlp", "before.png", "--show", view)
        run("render", "light.mlp", "after.png", "--show", view)
        assert filecmp.cmp("before.png", "after.png", shallow=False), (width, height, view)
