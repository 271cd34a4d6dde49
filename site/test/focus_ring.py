#!/usr/bin/env python3
"""Checks in pictures that each control's focus ring is as clear as that of a tile in the filter."""
import json
import os
import struct
import subprocess
import sys
import zlib

REACH = 5  # A ring is within this many pixels of its control's edge.


def take_pictures():
    line = 'focus_rings(test_tabs.open_tab("/"))'
    command = ["stet", "eval", "--json", "--for", "5m", "site/src/pictures.tests", line]
    report = json.loads(subprocess.run(command, stdout=subprocess.PIPE, check=True).stdout)
    for taken in json.loads(report["lines"][0]["cases"][0]["results"][0]):
        picture, *box, name = taken.split(" ", 5)
        yield read_png(f"tmp/screenshots/{picture}.png"), [round(float(n)) for n in box], name


def read_png(path):
    """Returns the rows of a screenshot, which has three bytes to a pixel."""
    with open(path, "rb") as file:
        data = file.read()
    width, height, depth, kind = struct.unpack(">IIBB", data[16:26])
    assert (depth, kind) == (8, 2), f"{path} isn't 8-bit RGB"
    packed, at = b"", 8
    while at < len(data):
        size, tag = struct.unpack(">I4s", data[at : at + 8])
        if tag == b"IDAT":
            packed += data[at + 8 : at + 8 + size]
        at += size + 12

    raw, stride = zlib.decompress(packed), 3 * width + 1
    rows = [bytearray(3 * width + 3)]  # The filters take what's above and to the left as zeros.
    for start in range(0, height * stride, stride):
        above, row = rows[-1], bytearray(3) + raw[start + 1 : start + stride]
        for i in range(3, len(row)):
            row[i] = (row[i] + predict(raw[start], row[i - 3], above[i], above[i - 3])) % 256
        rows.append(row)
    return [[tuple(row[i : i + 3]) for i in range(3, len(row), 3)] for row in rows[1:]]


def predict(png_filter, left, up, corner):
    if png_filter == 4:
        return min((left, up, corner), key=lambda it: abs(left + up - corner - it))
    return (0, left, up, (left + up) // 2)[png_filter]


def pixels_near_edge(rows, box):
    x, y, width, height = box
    for j, row in enumerate(rows):
        for i, pixel in enumerate(row):
            if abs(max(x - i, i - x - width, y - j, j - y - height)) <= REACH:
                yield pixel


os.chdir(os.path.join(os.path.dirname(os.path.abspath(__file__)), "..", ".."))
pictures = list(take_pictures())
rows, (x, y, _, height), _ = pictures[0]
ring = rows[y + height // 2][x - 3]
assert ring[2] > ring[0] + 100, f"the first tile's ring is {ring}, and not a strong blue"

# A ring is two pixels thick, so this allows for round corners, and for a tooltip over one side.
faint = [
    name
    for rows, box, name in pictures
    if list(pixels_near_edge(rows, box)).count(ring) < 2 * (box[2] + box[3])
]
if faint:
    sys.exit("The focus can hardly be seen on: " + "; ".join(faint))
print(f"The focus is clear on all {len(pictures)} controls.")
