#!/usr/bin/env python3
"""An estimated column looks neither measured nor empty."""

import re
import sys

sys.dont_write_bytecode = True
from lib.chromium import open_tab, report

# The same page with its estimates drawn as measured readings are, and with them left out.
MISTAKEN_FOR = {
    "measured": ".estimated { mask-image: none !important }"
    ".plot > :not(.measured, .estimated) { display: none }",
    "empty": ".plot > :not(.measured) { display: none }",
}


def mistakable(tab, view, columns):
    """Each column is a plot's selector, a first minute and a length."""
    assert columns
    start, end = view
    plots = {plot: tab.boxes(plot)[0] for plot in {column[0] for column in columns}}
    boxes = []
    for plot, minute, length in columns:
        box = plots[plot]
        scale = box["width"] / (end - start)
        boxes.append({**box, "x": box["x"] + (minute - start) * scale, "width": length * scale})

    shown = tab.picture()
    for looks, style in MISTAKEN_FOR.items():
        for column, ratio in zip(columns, tab.contrasts(shown, tab.picture(style), boxes)):
            if ratio < 1.5:
                yield f"{column} looks {looks} in a plot {plots[column[0]]['width']:.0f} wide"


def two_narrow_columns(tab):
    for view, column, presses in [
        ((70560, 80640), ("#lane-1 .plot", 78780, 30), []),
        ((50400, 60480), ("#lane-23 .plot", 53610, 30), [".legend .haze"]),
    ]:
        tab.visit("?view={}-{}".format(*view))
        for selector in presses:
            tab.click(selector)
        for width in [1280, 1265, 390]:
            tab.resize(width, 800)
            yield from mistakable(tab, view, [column])


def estimated_columns(tab, step):
    """The columns of every lane's estimates, whose outlines the page tests check."""
    for lane in range(30):
        outline = tab.run("path => document.querySelector(path)?.getAttribute('d') ?? ''",
                          f"#lane-{lane} .estimated .unsplit")
        corners = [(int(x), int(y)) for x, y in re.findall(r"H(\d+)V(-?\d+)", outline)]
        for (start, top), (end, _) in zip(corners, corners[1:]):
            if top != 0:
                yield from ((lane, minute) for minute in range(start, end, step))


def every_column(tab, view, step, query=""):
    """On a laptop and a phone: as it opens, with layers peeled off, and with a lane opened."""
    for width in [1280, 390]:
        tab.resize(width, 800)
        tab.visit("?view={}-{}".format(*view) + query)
        found = list(estimated_columns(tab, step))
        for layers in [[], ["haze"], ["buildup", "plume", "unsplit"]]:
            for layer in layers:
                tab.click(f".legend .{layer}")
            columns = [(f"#lane-{lane} .plot", minute, step) for lane, minute in found]
            yield from mistakable(tab, view, columns)

        opened = found[0][0]
        tab.click(f"#lane-{opened} > button")
        rows = [f".chart:nth-of-type({row + 1}) .plot" for row in range(len(tab.boxes(".chart")))]
        columns = [(row, minute, step) for row in rows for lane, minute in found if lane == opened]
        yield from mistakable(tab, view, columns)


with open_tab() as tab:
    report([
        *two_narrow_columns(tab),
        *every_column(tab, (60480, 60840), 1),
        *every_column(tab, (50400, 60480), 30, "&hours=22-6&rank=53000-56000"),
        *every_column(tab, (0, 28800), 60),
    ])
