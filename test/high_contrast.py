#!/usr/bin/env python3
"""Reads the gauges and the map's key from screenshots, with the browser's forced colors on."""
import sys

from chromium import Tab
from pixels import contrast

GROUNDS = {"light": (255, 255, 255), "dark": (0, 0, 0)}
failures = []


def expect(what, seen, right):
    if seen != right:
        failures.append(f"{theme}: {what} shows {seen}, and should show {right}")


def is_ink(pixel, least_contrast=7):
    return contrast(pixel, GROUNDS[theme]) >= least_contrast


def ink(rows, least_contrast=7):
    """The share of the pixels that stand out from the theme's ground."""
    pixels = [pixel for row in rows for pixel in row]
    return sum(is_ink(pixel, least_contrast) for pixel in pixels) / len(pixels)


def marks(selector):
    """Each mark is # if it's filled in, o if it's only outlined, and ? if it can't be seen."""
    shown = ""
    for box in tab.boxes(selector):
        rows = tab.pixels(box)
        y, x = len(rows) // 2, len(rows[0]) // 2
        is_filled = ink(row[x - 1 : x + 1] for row in rows[y - 3 : y + 3]) > 0.9
        shown += "#" if is_filled else "o" if ink(rows, least_contrast=2) > 0.05 else "?"
    return shown


def expect_bar(name, box, sure, due):
    """It should be solid for the share that's sure, striped for what's due, and then empty."""
    left, top, right, bottom = box
    rows = tab.pixels([left, top - 2, right, bottom + 2])
    line = rows[len(rows) // 2]
    expect(f"{name}'s frame", ink([row[-12:-6] for row in rows[:3]]) > 0.2, True)
    for start, end, right_fill in [(0, sure, "solid"), (sure, sure + due, "striped"), (sure + due, 1, "empty")]:
        part = line[round(start * len(line)) + 2 : max(round(end * len(line)) - 2, 0)]
        if len(part) >= 7:
            share = ink([part])
            fill = "solid" if share > 0.9 else "striped" if share > 0.2 else "empty"
            expect(f"{name}'s bar from {start:.2f} to {end:.2f}", fill, right_fill)


def a_storm_and_a_fall():
    tab.resize(1280, 600)
    tab.open_title()
    tab.click(tab.button("Pippin Isle"))
    tab.fly([0, 105, 120, 135, 150], until=165)
    expect("the strength gauge", marks(".strength i"), "######oooo")
    expect("the plumes gauge", marks(".plumes svg"), "###")
    vale, hollow, mead = tab.boxes(".bar")
    expect_bar("Pippin Vale", vale, sure=0, due=10 / 24)
    expect_bar("Plum Hollow", hollow, sure=0, due=0)
    expect_bar("Home Mead", mead, sure=1, due=0)

    tab.pass_ticks(440 - 165)
    expect("the plumes gauge", marks(".plumes svg"), "#oo")
    tab.glide_to_the_report()
    expect("the report", tab.texts(".total"), ["20 of 54 loads harvested"])
    has_marks = [ink(tab.pixels(box), least_contrast=3) > 0.3 for box in tab.boxes(".key i")]
    expect("the key's marks", has_marks, [True] * 4)


with Tab() as tab:
    for theme in GROUNDS:
        tab.force_colors(theme)
        a_storm_and_a_fall()

sys.exit("\n".join(failures) or 0)
