#!/usr/bin/env python3
"""Checks the sentences of saved keys against the shapes in the student's SVG.

An argument sets how many seeds to try at each level, beside the cliffs in RARE.
"""
import math
import os
import re
import subprocess
import sys
from xml.etree import ElementTree

SVG = "{http://www.w3.org/2000/svg}"
LINE_WEIGHTS = {"fault": "3.6", "erosion surface": "2.6"}
RARE = ["medium-132", "medium-302", "medium-579", "hard-261", "hard-412", "hard-741", "hard-846"]


def points(text):
    return [(float(x), float(y)) for x, y in re.findall(r"([-\d.]+) ([-\d.]+)", text)]


def subpaths(path):
    return [points(part) for part in path.get("d").split("M")[1:]]


def is_inside(polygon, x, y):
    edges = zip(polygon, polygon[1:] + polygon[:1])
    return sum(
        (ay > y) != (by > y) and x < ax + (y - ay) * (bx - ax) / (by - ay)
        for (ax, ay), (bx, by) in edges
    ) % 2 == 1


def distance(a, b, place):
    along, offset = complex(*b) - complex(*a), complex(*place) - complex(*a)
    share = min(1, max(0, (offset / along).real)) if along else 0
    return abs(offset - share * along)


def around(x, y, radius):
    return [(x + radius * math.cos(n / 4), y + radius * math.sin(n / 4)) for n in range(25)]


def circles(page, radius):
    """Returns the place and the text of each group that has a circle of this radius."""
    return [
        (points(group.get("transform"))[0], group.findtext(SVG + "text"))
        for group in page.iter(SVG + "g")
        if group.find(f"{SVG}circle[@r='{radius}']") is not None
    ]


def check(code):
    sheet = ElementTree.parse(f"{code}.svg")
    key = ElementTree.parse(f"{code}-key.svg")
    rocks = {
        chr(ord("A") + int(found[1])): subpaths(path)
        for path in sheet.iter(SVG + "path")
        if (found := re.fullmatch(r"url\(#rock-(\d+)\)", path.get("fill", "")))
    }

    def is_rock(letter, x, y):
        return any(is_inside(polygon, x + 0.003, y + 0.003) for polygon in rocks[letter])

    def segments(kind):
        lines = subpaths(sheet.find(f"{SVG}path[@stroke-width='{LINE_WEIGHTS[kind]}']"))
        return [pair for line in lines for pair in zip(line, line[1:])]

    def is_on_line(kind, place):
        return any(distance(a, b, place) < 2 for a, b in segments(kind))

    def contact_at(x, y):
        """Returns the rocks below and above a ring, which has to hold nothing else."""
        [below], [above] = ([r for r in rocks if is_rock(r, x, y + side)] for side in (4, -4))
        assert all(is_rock(below, *at) or is_rock(above, *at) for at in around(x, y, 6.9)), code
        assert not any(is_on_line(kind, (x, y)) for kind in LINE_WEIGHTS), code
        return below, above

    def right_of_paths(fault, x, y):
        """Returns how far a place is to the right of each line that has the fault's letter."""
        marks = [
            points(group.get("transform"))[0]
            for group in sheet.iter(SVG + "g")
            if group.findtext(f"{SVG}g/{SVG}text") == fault
        ]
        return [
            x - ax - (y - ay) * (bx - ax) / (by - ay)
            for (ax, ay), (bx, by) in segments("fault")
            if any(distance((ax, ay), (bx, by), mark) < 0.1 for mark in marks)
        ]

    # Each rock that has a letter, even just in the legend, is drawn under that letter somewhere.
    badges = circles(sheet, 10)
    labeled = {letter for place, letter in badges if is_rock(letter, *place)}
    assert labeled == {letter for _, letter in badges} == set(rocks), code

    words = " ".join(text.text for text in key.findall(SVG + "text"))
    conclusions = re.findall(r"(\w) before (\w)\. (.*?) \((.*?)\)", words)
    rings = {}
    for (place, _), (_, number) in zip(circles(key, 7), circles(key, 9)):
        rings.setdefault(int(number), []).append(place)
    assert len(conclusions) == len(rings) >= 6, code
    for number, (older, younger, reason, position) in enumerate(conclusions, 1):
        where = f"{code}: {reason}"
        if "is stepped" in reason:
            left, right = rings[number]
            heights = re.fullmatch(r"(\d+) m up on the left, (\d+) m up on the right", position)
            for up, (_, y) in zip(heights.groups(), [left, right]):
                assert abs(550 - 10 * int(up) - y) < 5.1, where
            assert contact_at(*left) == contact_at(*right) and contact_at(*left)[1] == older, where
            sides = zip(right_of_paths(younger, *left), right_of_paths(younger, *right))
            assert any(a < 0 < b for a, b in sides), where
            continue

        [(x, y)] = rings[number]
        across, up = re.fullmatch(r"(\d+) m across, (\d+) m up", position).groups()
        assert abs(60 + 10 * int(across) - x) < 5.1 and abs(550 - 10 * int(up) - y) < 5.1, where
        if "runs unbroken" in reason:
            assert contact_at(x, y)[0] == younger, where
            assert any(abs(offset) < 0.5 for offset in right_of_paths(older, x, y)), where
            continue

        for letter, side in [(older, 4), (younger, -4)]:
            if letter in rocks:
                places = [(x, y + side)] if "rests on" in reason else around(x, y, 6)
                assert any(is_rock(letter, *place) for place in places), where
        for kind in LINE_WEIGHTS:
            assert kind not in reason.lower() or is_on_line(kind, (x, y)), where


seeds = range(int(sys.argv[1]) if sys.argv[1:] else 40)
for code in RARE + [f"{level}-{seed}" for level in ["easy", "medium", "hard"] for seed in seeds]:
    level, seed = code.split("-")
    command = [os.environ["PROGRAM"], "new", ".", "--level", level, "--seed", seed]
    subprocess.run(command, check=True, stdout=subprocess.DEVNULL)
    check(code)
