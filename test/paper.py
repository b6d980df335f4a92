#!/usr/bin/env python3
"""A printout can be read, and shows what the screen does, with backgrounds or without."""

import base64
import re
import sys

sys.dont_write_bytecode = True
from lib.chromium import open_tab, report

# A4 less its margins, in CSS pixels.
UPRIGHT = (718, 1046)

NO_TEXT = "* { -webkit-text-fill-color: transparent !important } text { fill: none !important }"


def lay_out_for(tab, paper):
    tab.send("Emulation.setEmulatedMedia", media="print")
    tab.resize(*paper, pixel_ratio=2)


def drawing(tab, has_backgrounds):
    """All that the printer is told to draw."""
    pdf = tab.send("Page.printToPDF", printBackground=has_backgrounds, paperWidth=8.27,
                   paperHeight=11.69)
    return re.findall(rb"stream\n(.*?)\nendstream", base64.b64decode(pdf["data"]), re.DOTALL)


def faint(tab, boxes, without, least):
    """A fault for each box that has less than this contrast to a page with those rules added."""
    assert boxes
    ratios = tab.contrasts(tab.picture(), tab.picture(without), boxes)
    return [f"{box['text']!r} has a contrast of {ratio:.2f}"
            for box, ratio in zip(boxes, ratios) if ratio < least]


def a_week_of_nights(tab):
    tab.visit("?view=57600-67680&hours=22-6")
    if drawing(tab, True) != drawing(tab, False):
        yield "something is lost without backgrounds"

    lay_out_for(tab, UPRIGHT)
    figures = tab.boxes("#ranked-period b, .ranking tbody tr:nth-of-type(-n + 2) b")
    assert [box["text"] for box in figures] == ["10 Jan – 16 Jan", "55.9", "30.7"]
    yield from faint(tab, tab.boxes("h1") + figures, NO_TEXT, 4.5)

    denj, guur = (f".days button:nth-of-type({days}) .paid:nth-child({row})"
                  for days, row in [("-n + 2", 2), ("n + 3", 5)])
    marks = tab.boxes(f"{denj}, {guur}")
    assert len(marks) == 6
    yield from faint(tab, marks, ".mark { visibility: hidden }", 2)
    yield from faint(tab, tab.boxes(".other-hours"), ".plot { visibility: hidden }", 1.4)


with open_tab() as tab:
    report(list(a_week_of_nights(tab)))
