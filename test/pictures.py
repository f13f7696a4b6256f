#!/usr/bin/env python3
"""Checks the sentences of saved keys against the shapes in the student's SVG.

An argument sets how many seeds to try at each level, beside the cliffs in RARE.
"""
import cmath
import os
import re
import subprocess
import sys
from concurrent.futures import ProcessPoolExecutor
from xml.etree import ElementTree

from cliff import BLUR, RING_RADIUS, SVG, Cliff, marks, right_of

RARE = ["medium-132", "medium-302", "medium-579", "hard-261", "hard-412", "hard-741", "hard-846"]


def rocks_around(cliff, at, radius):
    return {cliff.rock_at(at + cmath.rect(radius, 0.1 + n / 4)) for n in range(25)} - {None}


def edge_in(cliff, ring):
    """Returns the contact that a ring is on. The ring has to hold nothing else."""
    edge = max(cliff.edges_at(ring), key=lambda edge: edge.length)
    assert cliff.room(ring, edge) > RING_RADIUS - BLUR
    assert rocks_around(cliff, ring, 6.9) == set(edge.rocks)
    return edge


def check_position(position, rings):
    if len(rings) == 2:
        words = r"(\d+) m up on the left, (\d+) m up on the right"
        lengths = [ring.imag for ring in rings]
    else:
        [ring] = rings
        words, lengths = r"(\d+) m across, (\d+) m up", [ring.real, ring.imag]
    for meters, length in zip(re.fullmatch(words, position).groups(), lengths):
        assert abs(10 * int(meters) - length) < 5.1


def check_reason(cliff, older, younger, reason, rings):
    if "is stepped" in reason:
        left, right = (edge_in(cliff, ring) for ring in rings)
        assert left.kind == right.kind == "contact"
        assert left.rocks == right.rocks and left.above == older
        assert any(
            right_of(fault, rings[0]) < 0 < right_of(fault, rings[1])
            for fault in cliff.lines_of(younger)
        )
        return

    [ring] = rings
    if "runs unbroken" in reason:
        edge = edge_in(cliff, ring)
        assert edge.kind == "contact" and edge.below == younger
        assert any(abs(right_of(fault, ring)) < 0.5 for fault in cliff.lines_of(older))
        return

    for letter, side in [(older, -4j), (younger, 4j)]:
        if letter in cliff.polygons:
            assert letter in rocks_around(cliff, ring, 6)
            assert "rests on" not in reason or cliff.rock_at(ring + side) == letter
    for kind in ["fault", "erosion surface"]:
        assert kind not in reason.lower() or any(edge.kind == kind for edge in cliff.edges_at(ring))


def check_letters(cliff):
    """Each event in the legend but a tilt is drawn, under its own letter, and nothing else is."""
    assert set(cliff.polygons) == set(cliff.letters("layer", "dike"))
    assert {letter for _, letter in cliff.badges} == set(cliff.kinds) - set(cliff.letters("tilting"))
    for at, letter in cliff.badges:
        if letter in cliff.polygons:
            assert cliff.rock_at(at) == letter
        else:
            assert {edge.kind for edge in cliff.edges_at(at)} == {cliff.kinds[letter]}


def check(code):
    level, seed = code.split("-")
    command = [os.environ["PROGRAM"], "new", ".", "--level", level, "--seed", seed]
    subprocess.run(command, check=True, stdout=subprocess.DEVNULL)
    key = ElementTree.parse(f"{code}-key.svg")
    words = " ".join(text.text for text in key.findall(SVG + "text"))
    conclusions = re.findall(r"(\w) before (\w)\. (.*?) \((.*?)\)", words)
    rings = {}
    for (place, _), (_, number) in zip(marks(key, "circle[@r='7']"), marks(key, "circle[@r='9']")):
        rings.setdefault(int(number), []).append(place)

    part = "its letters"
    try:
        cliff = Cliff(f"{code}.svg")
        check_letters(cliff)
        assert len(conclusions) == len(rings) >= 6
        for number, (older, younger, part, position) in enumerate(conclusions, 1):
            check_position(position, rings[number])
            check_reason(cliff, older, younger, part, rings[number])
    except Exception as error:
        raise AssertionError(f"{code}: {part}") from error


if __name__ == "__main__":
    seeds = range(int(sys.argv[1]) if sys.argv[1:] else 40)
    codes = RARE + [f"{level}-{seed}" for level in ["easy", "medium", "hard"] for seed in seeds]
    with ProcessPoolExecutor(4) as pool:
        list(pool.map(check, dict.fromkeys(codes)))
