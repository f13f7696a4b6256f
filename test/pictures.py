#!/usr/bin/env python3
"""Checks the sentences of saved keys against the shapes in the student's SVG.

An argument sets how many seeds to try at each level.
"""
import math
import os
import re
import subprocess
import sys
from xml.etree import ElementTree

SVG = "{http://www.w3.org/2000/svg}"
LINE_WEIGHTS = {"fault": "3.6", "erosion surface": "2.6"}


def points(text):
    return [(float(x), float(y)) for x, y in re.findall(r"([-\d.]+) ([-\d.]+)", text)]


def subpaths(path):
    return [points(part) for part in path.get("d").split("M")[1:]]


def is_inside(polygon, x, y):
    edges = zip(polygon, polygon[1:] + polygon[:1])
    return sum(
        (ay > y) != (by > y) and x < ax + (y - ay) * (bx - ax) / (by - ay)
        for (ax, ay), (bx, by) in edges
    ) % 2 == 1


def distance(a, b, place):
    along, offset = complex(*b) - complex(*a), complex(*place) - complex(*a)
    share = min(1, max(0, (offset / along).real)) if along else 0
    return abs(offset - share * along)


def circles(page, radius):
    """Returns the place and the text of each group that has a circle of this radius."""
    return [
        (points(group.get("transform"))[0], group.findtext(SVG + "text"))
        for group in page.iter(SVG + "g")
        if group.find(f"{SVG}circle[@r='{radius}']") is not None
    ]


def check(code):
    sheet = ElementTree.parse(f"{code}.svg")
    key = ElementTree.parse(f"{code}-key.svg")
    rocks = {
        chr(ord("A") + int(found[1])): subpaths(path)
        for path in sheet.iter(SVG + "path")
        if (found := re.fullmatch(r"url\(#rock-(\d+)\)", path.get("fill", "")))
    }

    def is_rock(letter, x, y):
        return any(is_inside(polygon, x + 0.003, y + 0.003) for polygon in rocks[letter])

    def is_on_line(kind, place):
        lines = subpaths(sheet.find(f"{SVG}path[@stroke-width='{LINE_WEIGHTS[kind]}']"))
        return any(distance(a, b, place) < 2 for line in lines for a, b in zip(line, line[1:]))

    # Each rock that has a letter, even just in the legend, is drawn under that letter somewhere.
    badges = circles(sheet, 10)
    labeled = {letter for place, letter in badges if is_rock(letter, *place)}
    assert labeled == {letter for _, letter in badges} == set(rocks), code

    words = " ".join(text.text for text in key.findall(SVG + "text"))
    conclusions = re.findall(r"(\w) before (\w)\. (.*?) \((\d+) m across, (\d+) m up\)", words)
    rings = circles(key, 7)
    assert len(conclusions) == len(rings) >= 6, code
    for (older, younger, reason, across, up), ((x, y), _) in zip(conclusions, rings):
        where = f"{code}: {reason}"
        assert abs(60 + 10 * int(across) - x) < 5.1 and abs(550 - 10 * int(up) - y) < 5.1, where
        around = [(x + 6 * math.cos(n / 4), y + 6 * math.sin(n / 4)) for n in range(25)]
        for letter, side in [(older, 4), (younger, -4)]:
            if letter in rocks:
                places = [(x, y + side)] if "rests on" in reason else around
                assert any(is_rock(letter, *place) for place in places), where
        for kind in LINE_WEIGHTS:
            assert kind not in reason.lower() or is_on_line(kind, (x, y)), where


for level in ["easy", "medium", "hard"]:
    for seed in range(int(sys.argv[1]) if sys.argv[1:] else 40):
        command = [os.environ["PROGRAM"], "new", ".", "--level", level, "--seed", str(seed)]
        subprocess.run(command, check=True, stdout=subprocess.DEVNULL)
        check(f"{level}-{seed}")
