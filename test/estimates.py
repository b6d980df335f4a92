#!/usr/bin/env python3
"""An estimated column looks neither measured nor empty."""

import sys

sys.dont_write_bytecode = True
from lib.chromium import open_tab, report

# The same page with its estimates drawn as measured readings are, and with them left out.
MISTAKEN_FOR = {
    "measured": ".estimated { mask-image: none !important }"
    ".plot > :not(.measured, .estimated) { display: none }",
    "empty": ".plot > :not(.measured) { display: none }",
}


def mistakable(tab, view, columns):
    """Each column is a plot's selector, a first minute and a length."""
    assert columns
    start, end = view
    plots = {plot: tab.boxes(plot)[0] for plot in {column[0] for column in columns}}
    boxes = []
    for plot, minute, length in columns:
        box = plots[plot]
        scale = box["width"] / (end - start)
        boxes.append({**box, "x": box["x"] + (minute - start) * scale, "width": length * scale})

    shown = tab.picture()
    for looks, style in MISTAKEN_FOR.items():
        for column, ratio in zip(columns, tab.contrasts(shown, tab.picture(style), boxes)):
            if ratio < 1.5:
                yield f"{column} looks {looks} in a plot {plots[column[0]]['width']:.0f} wide"


def two_narrow_columns(tab):
    for view, column, presses in [
        ((70560, 80640), ("#lane-1 .plot", 78780, 30), []),
        ((50400, 60480), ("#lane-23 .plot", 53610, 30), [".legend .haze"]),
    ]:
        tab.visit("?view={}-{}".format(*view))
        for selector in presses:
            tab.click(selector)
        for width in [1280, 1265, 390]:
            tab.resize(width, 800)
            yield from mistakable(tab, view, [column])


with open_tab() as tab:
    report(list(two_narrow_columns(tab)))
