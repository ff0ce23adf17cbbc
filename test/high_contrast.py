#!/usr/bin/env python3
"""Reads the gauges and the map's key from screenshots, with the browser's forced colors on."""
import re
import sys
from collections import Counter

from chromium import SIZES, Tab
from pixels import contrast

GROUNDS = {"light": (255, 255, 255), "dark": (0, 0, 0)}
failures = []


def expect(what, seen, right):
    if seen != right:
        failures.append(f"{theme}: {what} shows {seen}, and should show {right}")


def ink(rows, least_contrast=7):
    """The share of the pixels that stand out from the theme's ground."""
    inked = [contrast(pixel, GROUNDS[theme]) >= least_contrast for row in rows for pixel in row]
    return sum(inked) / len(inked)


def marks(pixels, selector):
    """Each mark is # if it's filled in, o if it's only outlined, and ? if it can't be seen."""
    shown = ""
    for box in tab.boxes(selector):
        rows = pixels(box)
        y, x = len(rows) // 2, len(rows[0]) // 2
        is_filled = ink(row[x - 1 : x + 1] for row in rows[y - 3 : y + 3]) > 0.9
        shown += "#" if is_filled else "o" if ink(rows, least_contrast=2) > 0.05 else "?"
    return shown


def expect_bar(pixels, name, box, sure, due):
    """It should be solid for the share that's sure, striped for what's due, and then empty."""
    left, top, right, bottom = box
    rows = pixels([left, top - 2, right, bottom + 2])
    line = rows[len(rows) // 2]
    expect(f"{name}'s frame", ink([row[-12:-6] for row in rows[:3]]) > 0.2, True)
    parts = [(0, sure, "solid"), (sure, sure + due, "striped"), (sure + due, 1, "empty")]
    for start, end, right_fill in parts:
        part = line[round(start * len(line)) + 2 : max(round(end * len(line)) - 2, 0)]
        if len(part) >= 7:
            share = ink([part])
            fill = "solid" if share > 0.9 else "striped" if share > 0.2 else "empty"
            expect(f"{name}'s bar from {start:.2f} to {end:.2f}", fill, right_fill)


def a_storm_and_a_fall():
    tab.resize(1280, 600)
    tab.open_title()
    tab.click(tab.button("Pippin Isle"))
    tab.fly([0, 105, 120, 135, 150], until=165)
    pixels = tab.picture(".hud footer")
    expect("the strength gauge", marks(pixels, ".strength i"), "######oooo")
    expect("the plumes gauge", marks(pixels, ".plumes svg"), "###")
    vale, hollow, mead = tab.boxes(".bar")
    expect_bar(pixels, "Pippin Vale", vale, sure=0, due=10 / 24)
    expect_bar(pixels, "Plum Hollow", hollow, sure=0, due=0)
    expect_bar(pixels, "Home Mead", mead, sure=1, due=0)

    tab.pass_ticks(440 - 165)
    expect("the plumes gauge", marks(tab.picture(".hud footer"), ".plumes svg"), "#oo")
    tab.glide_to_the_report()
    expect("the report", tab.texts(".total"), ["20 of 54 loads harvested"])
    pixels = tab.picture(".key")
    has_marks = [ink(pixels(box), least_contrast=3) > 0.3 for box in tab.boxes(".key i")]
    expect("the key's marks", has_marks, [True] * 4)


def expect_the_gauges_to_match_their_words(moment):
    """The page tests check the words and the classes, and this that the picture says the same."""
    pixels = tab.picture(".hud footer")
    for gauge, mark in [(".strength", "i"), (".plumes", "svg")]:
        lit, in_all = len(tab.boxes(f"{gauge} .lit")), len(tab.boxes(f"{gauge} {mark}"))
        shown = marks(pixels, f"{gauge} {mark}")
        expect(f"{moment}, {gauge}", shown, "#" * lit + "o" * (in_all - lit))

    for at, box in enumerate(tab.boxes(".bar"), 1):
        name, state, *rain = tab.texts(f".fields li:nth-child({at}) > :is(strong, span)")
        due = int(rain[0].split()[0]) if rain else 0
        numbers = [int(digits) for digits in re.findall(r"\d+", state)]
        if " of " in state:
            loads, most = numbers
            sure, changing = loads / most, min(due, most - loads) / most
        else:
            loads = 10 - sum(numbers)
            sure, changing = max(loads - due, 0) / 10, min(due, loads) / 10
        expect_bar(pixels, f"{moment}, {name}", box, sure, changing)

    tiles = tab.boxes(".fields li")
    outlined = [box for box in tiles if has_outline(pixels, box)]
    expect(f"{moment}, the outline of the field beneath her", outlined, tab.boxes(".fields .below"))


def has_outline(pixels, box):
    left, top, right, bottom = box
    return ink(pixels([left + 16, top - 2, right - 16, top]), least_contrast=19) > 0.4


def the_gauges_through_a_day():
    """The recording ripens fruit bit by bit, and the other flight leaves a storm over the hay."""
    tab.resize(640, 400)
    tab.open_title()
    tab.click(tab.button("Haymaker's Rest"))
    tab.fly([0, 180, 195, 210, 300, 315, 330, 345, 360], until=375)
    assert tab.texts(".hay .due") == ["12 due"]
    for width, height in SIZES:
        tab.resize(width, height)
        expect_the_gauges_to_match_their_words(f"at {width} by {height}")

    tab.resize(640, 400)
    tab.glide_to_the_report()
    tab.click(tab.button("Watch a perfect flight"))
    for tick in range(250, 2880, 250):
        tab.resize(160, 100)  # Small frames are quicker to draw.
        tab.pass_ticks(250)
        tab.resize(640, 400)
        expect_the_gauges_to_match_their_words(f"at tick {tick}")


def the_key_has_the_maps_colors():
    """The map is a canvas, whose colors aren't forced, so its key's marks have to keep theirs."""
    tab.resize(1280, 800)
    tab.open_title()
    tab.click(tab.button("For the eyrie"))
    tab.click(tab.button("Pippin Isle"))
    tab.press(" ")
    tab.glide_to_the_report()

    tab.force_colors(theme, is_on=False)
    pixels = tab.picture(".key")
    paper = pixels(tab.boxes(".key")[0])[0][0]
    colors = [
        Counter(tuple(p) for row in pixels(box) for p in row if p != paper).most_common(1)[0][0]
        for box in tab.boxes(".key i")
    ]
    tab.force_colors(theme)
    pixels = tab.picture(".key")
    assert len(colors) == len(tab.texts(".key li")) == 6
    for line, color, box in zip(tab.texts(".key li"), colors, tab.boxes(".key i")):
        left, top, right, bottom = box
        rows = pixels([left - 2, top - 2, right + 2, bottom + 2])
        around = [tuple(pixel) for row in rows for pixel in row]
        stands_out = color in around and any(contrast(color, other) >= 3 for other in around)
        expect(f"a mark for '{line}'", stands_out, True)


def the_stars_on_the_title():
    tab.resize(1280, 800)
    tab.open_title()
    tab.run("""localStorage.setItem("scores", '{"best":{"pippin":{"stars":2,"loads":50}}}')""")
    tab.open_title()
    expect("Pippin Isle's score", marks(tab.picture("nav"), "nav button:first-child svg"), "##o")


with Tab() as tab:
    for theme in GROUNDS:
        tab.force_colors(theme)
        a_storm_and_a_fall()
        the_gauges_through_a_day()
        the_key_has_the_maps_colors()
        the_stars_on_the_title()

sys.exit("\n".join(failures) or 0)
