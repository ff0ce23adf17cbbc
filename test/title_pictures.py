#!/usr/bin/env python3
"""Checks screenshots of the title. A page test can read only the canvas, and not what's over it."""
import re
import struct
import subprocess
import sys
import zlib
from pathlib import Path

failures = []


def on_the_title(*steps):
    """Takes these steps in a new tab, and returns what stet prints."""
    line = "; ".join(['tab = open_tab("/")', "tab.set_frame_rate(4)", *steps])
    command = ["stet", "eval", "site/src/app.stet", "-v", "--for", "5m", line]
    return subprocess.run(command, check=True, stdout=subprocess.PIPE, text=True).stdout


def take(name):
    picture(name).unlink(missing_ok=True)
    return f'tab.screenshot("{name}")'


def picture(name):
    return Path(f"tmp/screenshots/{name}.png")


def top_rows(name, count):
    """The first rows of a picture, as lists of (red, green, blue)."""
    png, at, packed = picture(name).read_bytes(), 8, b""
    width, _, _, color_type = struct.unpack(">IIBB", png[16:26])
    while at < len(png):
        size, kind = struct.unpack(">I4s", png[at : at + 8])
        packed += png[at + 8 : at + 8 + size] if kind == b"IDAT" else b""
        at += size + 12

    step = {2: 3, 6: 4}[color_type]
    raw, length = zlib.decompress(packed), width * step
    rows, above = [], [0] * (step + length)
    for start in range(0, count * (length + 1), length + 1):
        row = [0] * step
        for x, byte in enumerate(raw[start + 1 : start + 1 + length]):
            left, up, corner = row[x], above[x + step], above[x]
            paeth = min(left, up, corner, key=lambda near: abs(left + up - corner - near))
            row.append((byte + (0, left, up, (left + up) // 2, paeth)[raw[start]]) % 256)
        rows.append([row[x : x + 3] for x in range(step, step + length, step)])
        above = row
    return rows


def contrast_with_white(pixel):
    red, green, blue = (c / 3294.6 if c <= 10 else ((c / 255 + 0.055) / 1.055) ** 2.4 for c in pixel)
    return 1.05 / (0.2126 * red + 0.7152 * green + 0.0722 * blue + 0.05)


def check_subtitle(name, box):
    """Letters fill under half of any 16 pixels' width, so the median there is what's behind them."""
    x, y, width, height = (round(float(number)) for number in box)
    rows = top_rows(name, y + height)[y:]
    for left in range(x, x + width - 16, 16):
        contrasts = sorted(contrast_with_white(p) for row in rows for p in row[left : left + 16])
        behind = contrasts[len(contrasts) // 2]
        if behind < 4.5:
            failures.append(f"{name}: the subtitle's contrast is {behind:.1f} at x = {left}")
            return


def the_subtitle_stands_out():
    """The sun crosses the sky and the clouds go around, so this looks through the whole flight."""
    names, steps = [], []
    for moment in range(4):
        steps += ["tab.resize(320, 200)", "wait(18s)" if moment else "wait(2s)"]
        for width, height in [(1280, 800), (390, 800), (320, 568), (800, 390), (568, 300)]:
            names.append(f"subtitle-{moment}-{width}x{height}")
            steps += [f"tab.resize({width}, {height})", "wait(1s)", take(names[-1])]
            steps.append('trace(tab.bounding_box(css(".title hgroup p")))')

    printed = on_the_title(*steps)
    boxes = re.findall(r"= BoundingBox \{ x: (\S+), y: (\S+), width: (\S+), height: (\S+) \}", printed)
    assert len(boxes) == len(names), printed
    for name, box in zip(names, boxes):
        check_subtitle(name, box)


the_subtitle_stands_out()
sys.exit("\n".join(failures) or 0)
