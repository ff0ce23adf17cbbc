"""Reads the pixels of a screenshot."""
import struct
import zlib


def rows_of(png, count=None):
    """The rows of a picture, or just the first of them, as lists of (red, green, blue)."""
    at, packed = 8, b""
    width, height, _, color_type = struct.unpack(">IIBB", png[16:26])
    while at < len(png):
        size, kind = struct.unpack(">I4s", png[at : at + 8])
        packed += png[at + 8 : at + 8 + size] if kind == b"IDAT" else b""
        at += size + 12

    step = {2: 3, 6: 4}[color_type]
    raw, length = zlib.decompress(packed), width * step
    rows, above = [], [0] * (step + length)
    for start in range(0, (count or height) * (length + 1), length + 1):
        row = [0] * step
        for x, byte in enumerate(raw[start + 1 : start + 1 + length]):
            left, up, corner = row[x], above[x + step], above[x]
            paeth = min(left, up, corner, key=lambda near: abs(left + up - corner - near))
            row.append((byte + (0, left, up, (left + up) // 2, paeth)[raw[start]]) % 256)
        rows.append([row[x : x + 3] for x in range(step, step + length, step)])
        above = row
    return rows


def luminance(pixel):
    shares = [value / 255 for value in pixel]
    red, green, blue = (s / 12.92 if s <= 0.04 else ((s + 0.055) / 1.055) ** 2.4 for s in shares)
    return 0.2126 * red + 0.7152 * green + 0.0722 * blue


def contrast(one, other):
    """From 1 for two colors that are equally bright, to 21 for black and white."""
    darker, lighter = sorted([luminance(one), luminance(other)])
    return (lighter + 0.05) / (darker + 0.05)
