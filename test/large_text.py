#!/usr/bin/env python3
"""Checks that the buttons can be reached when the browser's font size is large."""
import sys

from chromium import SIZES, Tab, becomes_true, matches

failures = []


def is_in_sight(selector, at):
    """Whether all of a match is in the window, with nothing over its top or its bottom."""
    return tab.run(f"""(each => {{
      const {{ left, top, right, bottom }} = each.getBoundingClientRect();
      const shows = y => each.contains(document.elementFromPoint((left + right) / 2, y));
      return left >= 0 && top >= 0 && right <= innerWidth && bottom <= innerHeight
        && shows(top + 1) && shows(bottom - 1);
    }})({matches(selector)}[{at}])""")


def bring_into_sight(selector, at, scroll, within):
    """Scrolls toward a match, as a person would, and says whether that brought it into sight."""
    area = tab.boxes(within)[0]
    height = area[3] - area[1]
    for _ in range(20):
        if is_in_sight(selector, at):
            return True
        is_below = tab.boxes(selector)[at][1] > area[1] + height / 4
        scroll(area, height / 3 if is_below else -height / 3)
    return False


def choosing_dry_teeth(width, height, font_size, scroll, press):
    where = f"at {width} by {height} with a font size of {font_size}"
    tab.resize(width, height)
    tab.set_font_size(font_size)
    tab.open_title()
    if not bring_into_sight("nav button", 4, scroll, within=".title"):
        return failures.append(f"{where}, Dry Teeth can't be brought into sight")
    if not bring_into_sight("h1", 0, scroll, within=".title"):
        failures.append(f"{where}, scrolling back doesn't show the game's name")

    bring_into_sight("nav button", 4, scroll, within=".title")
    press(tab.button("Dry Teeth"))
    on_its_nest = ["Dry Teeth", "Press Space or tap to take off"]
    if not becomes_true(lambda: tab.texts("h1, .prompt strong") == on_its_nest):
        failures.append(f"{where}, Dry Teeth can't be chosen")


def expect_every_button_in_reach(screen, scroll, parts="button"):
    selector = f"{screen} :is({parts})"
    for width, height in SIZES:
        tab.resize(width, height)
        for at, words in reversed(list(enumerate(tab.texts(selector)))):
            if not bring_into_sight(selector, at, scroll, within=screen):
                where = f"at {width} by {height}, by {scroll.__name__}"
                failures.append(f"{where}, '{words or at}' of {screen} is out of reach")


def every_screen_with_the_largest_text():
    """Haymaker's Rest has the longest name, and a score makes its button taller."""
    tab.set_font_size(24)
    tab.open_title()
    choose("Haymaker's Rest")
    tab.press(" ")
    tab.glide_to_the_report()
    expect_every_button_in_reach(".report", tab.wheel)
    choose("Watch a perfect flight")
    expect_every_button_in_reach(".hud", tab.wheel)
    tab.press("p")
    expect_every_button_in_reach("dialog", tab.wheel)
    choose("Islands")
    for scroll in [tab.drag, tab.wheel]:
        tab.set_touch_screen(scroll == tab.drag)  # Buttons are taller on one.
        expect_every_button_in_reach(".title", scroll, parts="h1, button")
    choose("How to fly")
    expect_every_button_in_reach("dialog", tab.wheel)


def choose(label):
    tab.resize(1280, 1400)
    tab.run("painted()")
    tab.click(tab.button(label))
    tab.resize(640, 400)


def a_title_that_fits_stays_still():
    """Some of these fit only by taking the room under the islands."""
    for font_size in range(16, 25):
        tab.set_font_size(font_size)
        tab.open_title()
        for width, height in SIZES:
            tab.resize(width, height)
            boxes = tab.boxes(".title :is(h1, button)")
            if all(0 <= top and bottom <= height for _, top, _, bottom in boxes):
                tab.wheel(tab.boxes(".title")[0], 100)
                if tab.boxes(".title :is(h1, button)") != boxes:
                    where = f"at {width} by {height} with a font size of {font_size}"
                    failures.append(f"{where}, a title that fits scrolls")


with Tab() as tab:
    choosing_dry_teeth(320, 568, 20, tab.drag, tab.tap)
    choosing_dry_teeth(390, 800, 24, tab.drag, tab.tap)
    choosing_dry_teeth(568, 300, 24, tab.wheel, tab.click)
    every_screen_with_the_largest_text()
    a_title_that_fits_stays_still()

sys.exit("\n".join(failures) or 0)
