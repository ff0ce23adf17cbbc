#!/usr/bin/env python3
"""Checks screenshots of the title. A page test can read only the canvas, and not what's over it."""
import re
import subprocess
import sys
from pathlib import Path

from pixels import contrast, rows_of

WHITE = (255, 255, 255)

failures = []


def on_the_title(*steps):
    """Takes these steps in a new tab, and returns what stet prints."""
    line = "; ".join(['tab = open_tab("/")', "tab.set_frame_rate(4)", *steps])
    command = ["stet", "eval", "site/src/app.stet", "-v", "--for", "5m", line]
    done = subprocess.run(command, capture_output=True, text=True)
    assert done.returncode == 0, done.stdout + done.stderr
    return done.stdout


def take(name):
    picture(name).unlink(missing_ok=True)
    return f'tab.screenshot("{name}")'


def picture(name):
    return Path(f"tmp/screenshots/{name}.png")


def check_subtitle(name, box):
    """Letters fill under half of any 16 columns, so the median there is what's behind them."""
    x, y, width, height = (round(float(number)) for number in box)
    rows = rows_of(picture(name).read_bytes(), y + height)[y:]
    for left in range(x, x + width - 16, 16):
        contrasts = sorted(contrast(p, WHITE) for row in rows for p in row[left : left + 16])
        behind = contrasts[len(contrasts) // 2]
        if behind < 4.5:
            failures.append(f"{name}: the subtitle's contrast is {behind:.1f} at x = {left}")
            return


def the_subtitle_stands_out():
    """The sun crosses the sky and the clouds go around, so this looks through the whole flight."""
    names, steps = [], []
    for moment in range(4):
        steps += ["tab.resize(320, 200)", "wait(18s)" if moment else "wait(2s)"]
        for width, height in [(1280, 800), (390, 800), (320, 568), (800, 390), (568, 300)]:
            names.append(f"subtitle-{moment}-{width}x{height}")
            steps += [f"tab.resize({width}, {height})", "wait(1s)", take(names[-1])]
            steps.append('trace(tab.bounding_box(css(".title hgroup p")))')

    printed = on_the_title(*steps)
    boxes = re.findall(r"= BoundingBox . x: (\S+), y: (\S+), width: (\S+), height: (\S+)", printed)
    assert len(boxes) == len(names), printed
    for name, box in zip(names, boxes):
        check_subtitle(name, box)


def less_motion_stills_every_pixel():
    on_the_title(
        "tab.set_frame_rate(10)",
        "tab.set_reduced_motion(true)",
        "tab.reload()",
        *["wait(3s)", take("still"), "wait(1s)", take("later"), "wait(700ms)", take("last")],
        *['tab.click("Fly Pippin Isle")', 'tab.press("space")', "wait(2s)", 'tab.press("p")'],
        *['tab.click("Islands")', "wait(100ms)", take("back"), "wait(2s)", take("back-2s")],
        *["tab.set_reduced_motion(false)", take("moving"), "wait(1s)", take("moving-1s")],
    )
    for first, second, should_match in [
        ("still", "later", True),
        ("still", "last", True),
        ("back", "back-2s", True),
        ("moving", "moving-1s", False),
    ]:
        if (picture(first).read_bytes() == picture(second).read_bytes()) != should_match:
            failures.append(f"{first} and {second} {'differ' if should_match else 'are the same'}")


the_subtitle_stands_out()
less_motion_stills_every_pixel()
sys.exit("\n".join(failures) or 0)
