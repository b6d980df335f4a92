#!/usr/bin/env python3
"""A printout can be read, and shows what the screen does, with backgrounds or without."""

import base64
import re
import sys

sys.dont_write_bytecode = True
from lib.chromium import open_tab, report

# A4 less its margins, in CSS pixels.
UPRIGHT, SIDEWAYS = (718, 1046), (1046, 718)

NO_TEXT = "* { -webkit-text-fill-color: transparent !important } text { fill: none !important }"

# Each line of text that's meant to be read. An open dialog is printed in place of the page.
LINES = """() => {
  const texts = document.createTreeWalker(document.querySelector(":modal") ?? document.body, 4)
  const range = new Range(), lines = []
  while (texts.nextNode()) {
    const {data: text, parentElement} = texts.currentNode
    if (!text.trim() || parentElement.closest(".sr-only, :disabled")) continue
    range.selectNode(texts.currentNode)
    for (const {x, y, width, height} of range.getClientRects()) {
      if (width > 5) lines.push({text, x: x + scrollX, y: y + scrollY, width, height})
    }
  }
  return lines
}"""

# Paper can't be scrolled, and whatever is fixed to the window covers a part of every sheet.
OUT_OF_REACH = """() => [...document.querySelectorAll("body *")].filter(element => {
  const {position, overflow} = getComputedStyle(element)
  const spills = element.scrollWidth > element.clientWidth + 1
    || element.scrollHeight > element.clientHeight + 1
  return element.checkVisibility() && (position == "fixed" || spills && /auto|scroll/.test(overflow))
}).map(element => element.className || element.tagName)"""

# What's drawn in the lanes, the picture and the charts, with the least contrast that it may have.
MARKS = {".plot": 1.1, ".mark": 1.5, ".bar": 1.05, ".track span": 1.5, ".valley g": 1.5}


def lay_out_for(tab, paper):
    tab.send("Emulation.setEmulatedMedia", media="print")
    tab.resize(*paper, pixel_ratio=2)


def drawing(tab, has_backgrounds):
    """All that the printer is told to draw."""
    pdf = tab.send("Page.printToPDF", printBackground=has_backgrounds, paperWidth=8.27,
                   paperHeight=11.69)
    return re.findall(rb"stream\n(.*?)\nendstream", base64.b64decode(pdf["data"]), re.DOTALL)


def faint(tab, boxes, without, least):
    """A fault for each box that has less than this contrast to a page with those rules added."""
    assert boxes
    ratios = tab.contrasts(tab.picture(), tab.picture(without), boxes)
    return [f"{box['text']!r} has a contrast of {ratio:.2f}"
            for box, ratio in zip(boxes, ratios) if ratio < least]


def a_week_of_nights(tab):
    tab.visit("?view=57600-67680&hours=22-6")
    if drawing(tab, True) != drawing(tab, False):
        yield "something is lost without backgrounds"

    lay_out_for(tab, UPRIGHT)
    figures = tab.boxes("#ranked-period b, .ranking tbody tr:nth-of-type(-n + 2) b")
    assert [box["text"] for box in figures] == ["10 Jan – 16 Jan", "55.9", "30.7"]
    yield from faint(tab, tab.boxes("h1") + figures, NO_TEXT, 4.5)

    denj, guur = (f".days button:nth-of-type({days}) .paid:nth-child({row})"
                  for days, row in [("-n + 2", 2), ("n + 3", 5)])
    marks = tab.boxes(f"{denj}, {guur}")
    assert len(marks) == 6
    yield from faint(tab, marks, ".mark { visibility: hidden }", 2)
    yield from faint(tab, tab.boxes(".other-hours"), ".plot { visibility: hidden }", 1.4)


def seen(tab):
    """For each kind of mark, which of them can be seen."""
    shown = tab.picture()
    hidden = tab.picture(f"{', '.join(MARKS)} {{ visibility: hidden }}")
    return {kind: [ratio >= least for ratio in tab.contrasts(shown, hidden, tab.boxes(kind))]
            for kind, least in MARKS.items()}


def any_printout(tab, link, *presses):
    tab.send("Emulation.setEmulatedMedia", media="screen")
    tab.resize(1280, 800)
    tab.visit(link)
    for selector in presses:
        tab.click(selector)
    on_screen = seen(tab)

    tab.send("Emulation.setEmulatedMedia", media="print")
    if drawing(tab, True) != drawing(tab, False):
        yield "something is lost without backgrounds"

    for paper in [UPRIGHT, SIDEWAYS]:
        lay_out_for(tab, paper)
        yield from faint(tab, tab.run(LINES), NO_TEXT, 4.5)
        yield from (f"{name} is cut off, or covers the page" for name in tab.run(OUT_OF_REACH))
        if tab.boxes(":modal"):
            continue

        for kind, on_paper in seen(tab).items():
            # The bar of a figure that's all but 0 is rounded to one pixel or to none.
            marks = zip(tab.boxes(kind), on_screen[kind], on_paper, strict=True)
            if any(was and not now and box["width"] >= 0.1 for box, was, now in marks):
                yield f"some of {kind} can't be seen"


with open_tab() as tab:
    # A tablet's days are wider, and scroll sideways.
    tab.send("Emulation.setTouchEmulationEnabled", enabled=True)
    report([
        *a_week_of_nights(tab),
        *any_printout(tab, "?rank=4321-129600&hours=22-6", "#lane-6 > button", ".close-up button"),
        *any_printout(tab, "?view=61560-61920&rank=61620-61740", ".legend .haze"),
        *any_printout(tab, "?view=0-360", "footer button"),
    ])
