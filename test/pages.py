#!/usr/bin/env python3
"""Reduces 500-layer pages in each way with the built program, and compares their pixels."""
import filecmp
import itertools
import os
import sys

sys.dont_write_bytecode = True
import mlp
import weekly
from program import pack, run

VIEWS = ["everything", "artwork", "lettering"]
INVERT = 3  # The kind that an inverting layer has in a file.
SMALL = (701, 997)  # This is small enough for the second reader and renderer.


def reduce_page(width, height, seed):
    pack(weekly.sketch(width, height, seed))
    before, after = run("reduce", "page.mlp", "light.mlp").splitlines()[:2]
    assert before.startswith("Before: 504 layers"), before
    assert int(after.split()[1]) <= 36, after  # A panel needs its group and five layers at most.
    assert os.path.getsize("light.mlp") < os.path.getsize("page.mlp")


def gather_page(width, height, seed):
    pack(weekly.sketch(width, height, seed, is_wordy=True))
    reports = [run("reduce", "page.mlp", "light.mlp", *option) for option in [[], ["--gather"]]]
    plain, gathered = (int(report.splitlines()[1].split()[1]) for report in reports)
    assert gathered < plain / 3, (plain, gathered)
    assert os.path.getsize("light.mlp") <= os.path.getsize("page.mlp")


def keep_page(width, height, seed):
    pack(weekly.sketch(width, height, seed, is_wordy=True))
    names = ["words0", "words1", "flash1", "flash2", "part3.3.4", "words5.0.1"]
    options = [f"--keep={name}" for name in names] + ["--gather"] * (seed % 2 == 0)
    run("reduce", "page.mlp", "light.mlp", *options)
    assert os.path.getsize("light.mlp") <= os.path.getsize("page.mlp")
    if (width, height) == SMALL:
        original, reduced = (
            [drawing for drawing in mlp.Page(path).drawings if set(drawing[0]) & set(names)]
            for path in ["page.mlp", "light.mlp"]
        )
        assert len(original) == 16 and reduced == original, seed
        original, reduced = (
            [drawing for drawing in mlp.Page(path).drawings if drawing[1] == INVERT]
            for path in ["page.mlp", "light.mlp"]
        )
        assert len(original) >= 6 and reduced == original, seed


WAYS = [reduce_page, gather_page, keep_page]

for lighten, seed in itertools.product(WAYS, range(4)):
    lighten(*SMALL, seed)
    original, reduced = mlp.Page("page.mlp"), mlp.Page("light.mlp")
    for view in VIEWS:
        expected = original.render(view)
        assert any(expected) and reduced.render(view) == expected, (seed, view)
        run("render", "light.mlp", "light.png", "--show", view)
        assert mlp.read_png("light.png") == expected, (seed, view)

# B4 paper at 1,200 dpi, and then the widest and the tallest pages that the format can hold.
SIZES = [(12_142, 17_197), (65_535, 999), (999, 65_535)]
for lighten, (width, height) in itertools.product(WAYS, SIZES):
    lighten(width, height, 0)
    for view in VIEWS:
        run("render", "page.mlp", "before.png", "--show", view)
        run("render", "light.mlp", "after.png", "--show", view)
        assert filecmp.cmp("before.png", "after.png", shallow=False), (width, height, view)
