#!/usr/bin/env python3
"""A gold ring shows inside the map's edge just while the Tab key has given it the focus.

A page test can read only a canvas's own pixels, and not its outline, so this reads screenshots.
"""
import re
import struct
import subprocess
import zlib
from pathlib import Path

GOLD = bytes.fromhex("e9c25c")
PICTURES = [Path(f"tmp/screenshots/focus-{name}.png") for name in ("before", "on", "after")]

# The steps' result is the map's box.
STEPS = """
fn tab_past_map() -> test_tabs.BoundingBox {
  tab = open_exhibit()
  tab.screenshot("focus-before")
  for _ in 0..30 {
    if not tab.is_focused(css("#map")) { tab.press("tab") }
  }
  if not tab.is_focused(css("#map")) { panic("Tab never reaches the map") }
  tab.screenshot("focus-on")
  tab.press("tab")
  tab.screenshot("focus-after")
  tab.bounding_box(css("#map"))
}
tab_past_map()
"""


def take_pictures():
    for picture in PICTURES:
        picture.unlink(missing_ok=True)
    command = ["stet", "eval", "site/src/app.stet", "--for", "5m"]
    printed = subprocess.run(command, input=STEPS, stdout=subprocess.PIPE, text=True).stdout
    box = re.search(r"x: ([\d.]+), y: ([\d.]+), width: ([\d.]+), height: ([\d.]+)", printed)
    assert box, printed
    return [round(float(number)) for number in box.groups()]


def predicted(kind, left, up, corner):
    """What each of PNG's five filters takes from a byte."""
    if kind == 4:
        return min(left, up, corner, key=lambda near: abs(left + up - corner - near))
    return (0, left, up, (left + up) // 2)[kind]


def read_png(path):
    """Returns its rows, in which each pixel is three bytes."""
    data = path.read_bytes()
    width, height, bits, color_type = struct.unpack(">IIBB", data[16:26])
    step = {(8, 2): 3, (8, 6): 4}[bits, color_type]
    packed, at = b"", 8
    while at < len(data):
        size, name = struct.unpack(">I4s", data[at : at + 8])
        if name == b"IDAT":
            packed += data[at + 8 : at + 8 + size]
        at += size + 12

    # The filters take there to be zeros above the picture, and to its left.
    filtered = iter(zlib.decompress(packed))
    rows, above = [], bytes((width + 1) * step)
    for _ in range(height):
        kind, row = next(filtered), bytearray(step)
        for k in range(width * step):
            row.append((next(filtered) + predicted(kind, row[k], above[k + step], above[k])) % 256)
        rows.append([row[k : k + 3] for k in range(step, len(row), step)])
        above = row
    return rows


def gold_share(rows, x, y, width, height):
    """How much is gold of the line that runs round a box, one pixel inside its edge."""
    xs, ys = range(x + 1, x + width - 1), range(y + 1, y + height - 1)
    ring = [rows[down][across] for down in (ys[0], ys[-1]) for across in xs]
    ring += [rows[down][across] for down in ys for across in (xs[0], xs[-1])]
    return ring.count(GOLD) / len(ring)


box = take_pictures()
shares = [gold_share(read_png(picture), *box) for picture in PICTURES]
assert shares == [0, 1, 0], f"the gold share of the map's edge before, in and after focus: {shares}"
