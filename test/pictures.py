#!/usr/bin/env python3
"""Checks the sentences of saved keys against the shapes in the student's SVG.

An argument sets how many of the first seeds to try at each level. It tries as many again from all
over the range that `new` picks from, and the cliffs in RARE.

Two keys are known to be rejected though they're right, because this script misreads their pictures:
- On hard-115643, a fault ends at the wall that two dikes share, and the script takes both dikes to
  have cut it off.
- On hard-337648, a stroke about a millimeter long makes the script split fault L in two.
"""
import cmath
import math
import re
import sys
from concurrent.futures import ProcessPoolExecutor
from contextlib import contextmanager
from itertools import combinations
from xml.etree import ElementTree

import orders
from cliff import BLUR, RING_RADIUS, SVG, Cliff, Segment
from cliff import are_parallel, degrees_between, marks, right_of
from program import canyon

# Paths date a fault on these,
RARE = ["medium-132", "medium-302", "medium-579", "hard-261", "hard-412", "hard-741", "hard-846"]
RARE += ["easy-112", "medium-128", "hard-305", "hard-1297"]
RARE += ["medium-494870", "hard-1562", "hard-563955", "hard-517"]

# and nearly do on these.
RARE += ["easy-120", "medium-54", "medium-77", "hard-203", "hard-598", "hard-2818"]

# These are hard to read back. They have a hairline gap under a letter, a thin wedge of rock, a
# fault that ends at the very middle of a dike's wall, and tiny strokes where lines meet.
RARE += ["medium-372", "hard-166", "medium-2412", "hard-1419", "hard-976011"]

# README.md's table: events, faults and dikes, buried erosion surfaces, and tilts.
LEVELS = {
    "easy": (range(7, 10), 1, 1, [0, 1]),
    "medium": (range(11, 14), 3, 1, [0, 1]),
    "hard": (range(15, 19), 4, 2, [1, 2]),
}

LEAST_DEGREES = 5  # A smaller angle would be hard to see.


def rocks_around(cliff, at, radius):
    return {cliff.rock_at(at + cmath.rect(radius, 0.1 + n / 4)) for n in range(25)} - {None}


def edge_in(cliff, ring):
    """Returns the contact that a ring is on. The ring has to hold nothing else."""
    edge = max(cliff.edges_at(ring), key=lambda edge: edge.length)
    assert cliff.room(ring, edge) > RING_RADIUS - BLUR
    assert rocks_around(cliff, ring, 6.9) == set(edge.rocks)
    return edge


def dip_of(cliff, layer):
    """Returns a contact that's long enough to judge the layer's dip by."""
    longest = cliff.bedding(layer)[0]
    assert longest.length > 5 * RING_RADIUS - BLUR
    return longest


def check_lengths(position, words, lengths):
    for meters, length in zip(re.fullmatch(words, position).groups(), lengths):
        assert abs(10 * int(meters) - length) < 5.1


def check_place(position, at):
    check_lengths(position, r"(\d+) m across, (\d+) m up", [at.real, at.imag])


def rests_on(cliff, older, younger, position, ring):
    check_place(position, ring)
    edge = edge_in(cliff, ring)
    assert cliff.kinds[younger] == "layer" and edge.above == younger
    if cliff.kinds[older] == "erosion surface":
        assert edge.line.letter == older
    else:
        assert cliff.is_bedding(edge) and edge.below == older


def cuts(cliff, older, younger, position, ring):
    check_place(position, ring)
    edge = edge_in(cliff, ring)
    [line] = [line for line in cliff.lines_of(younger) if edge in line.edges]
    assert older in edge.rocks
    if line.kind == "erosion surface":
        assert edge.below == older != edge.above
    elif cliff.kinds[older] == "dike":
        # Otherwise the dike might be the younger one, and have stopped there.
        beside = [each for piece in cliff.pieces_of(younger) for each in piece.edges]
        beside = [each for each in beside if each.length > 2 * RING_RADIUS - BLUR]
        assert older in {each.below for each in beside} & {each.above for each in beside}
        assert line.kind == "fault" or line.chord.length > edge.length + 2 * RING_RADIUS - BLUR
    else:
        # Otherwise the layer might have settled on it.
        assert abs(line.chord.degrees - cliff.pattern_dips[older]) > LEAST_DEGREES


def is_cut_off(cliff, older, younger, position, ring):
    check_place(position, ring)
    assert cliff.room(ring) > RING_RADIUS - BLUR
    assert any(abs(end - ring) < BLUR for line in cliff.lines_of(older) for end in line.ends)
    through = max(cliff.lines_of(younger), key=lambda line: line.reach_past(ring))
    assert through.reach_past(ring) > RING_RADIUS - BLUR
    if cliff.kinds[older] == cliff.kinds[younger] == "fault":
        # Otherwise it might be the younger one, and have branched off there.
        ends = [end for piece in cliff.pieces_of(older) for end in piece.ends]
        sides = [through.chord.rise_to(end) for end in ends]
        assert min(sides) < -1 and max(sides) > 1


def is_tipped(cliff, older, younger, position, ring, like=None):
    check_place(position, ring)
    base, named = edge_in(cliff, ring), cliff.titles[younger]
    assert cliff.kinds[younger] == "tilting" and named == (like or older)
    assert cliff.is_bedding(base) and base.above == older
    assert abs(base.degrees) > LEAST_DEGREES and are_parallel(base, dip_of(cliff, named))


def bevels(cliff, older, younger, position, ring, below, above):
    check_place(position, ring)
    edge, dip = edge_in(cliff, ring), dip_of(cliff, below)
    assert cliff.kinds[older] == "tilting" and cliff.kinds[younger] == "erosion surface"
    assert edge.line.letter == younger and edge.rocks == [below, above]
    assert abs(dip.degrees) > LEAST_DEGREES
    assert are_parallel(dip, dip_of(cliff, cliff.titles[older]))
    assert degrees_between(dip, dip_of(cliff, above)) > LEAST_DEGREES


def is_stepped(cliff, older, younger, position, *rings):
    heights = [ring.imag for ring in rings]
    check_lengths(position, r"(\d+) m up on the left, (\d+) m up on the right", heights)
    left, right = (edge_in(cliff, ring) for ring in rings)
    assert cliff.is_bedding(left) and cliff.is_bedding(right)
    assert left.rocks == right.rocks and left.above == older
    assert are_parallel(left, right) and abs(left.rise_to(rings[1])) > 2 * RING_RADIUS
    gap = [left.end, right.start]
    assert orders.could_have_stepped(cliff, older, gap, orders.shown(cliff)) == {younger}
    assert any(
        right_of(fault, rings[0]) < 0 < right_of(fault, rings[1])
        for fault in cliff.lines_of(younger)
    )


def runs_unbroken(cliff, older, younger, position, ring):
    check_place(position, ring)
    edge = edge_in(cliff, ring)
    assert cliff.is_bedding(edge) and edge.below == younger
    assert min(abs(end - ring) for end in [edge.start, edge.end]) > RING_RADIUS - BLUR
    assert cliff.kinds[older] == "fault"
    assert any(
        abs(right_of(fault, ring)) < 0.5
        and ring.imag > fault.top.imag - BLUR
        and not orders.could_have_moved(cliff, fault, ring, orders.shown(cliff))
        for fault in cliff.lines_of(older)
    )


def stays_in_line(cliff, older, younger, position, *rings):
    left, right = (edge_in(cliff, ring) for ring in rings)
    known = orders.shown(cliff)
    assert cliff.is_bedding(left) and cliff.is_bedding(right) and left.below == younger
    assert are_parallel(left, right) and orders.are_in_line(left, right)
    assert orders.could_have_stepped(cliff, left.above, rings, known) <= {older}
    assert cliff.kinds[older] == "fault"
    crossing, *_ = [
        at
        for fault in cliff.lines_of(older)
        if right_of(fault, rings[0]) < 0 < right_of(fault, rings[1])
        and (at := orders.path_meets(fault, Segment(*rings)))
        and not orders.could_have_moved(cliff, fault, at, known)
    ]
    check_place(position, crossing)
    # Otherwise the key would say that it runs unbroken.
    assert left.distance(crossing) > BLUR or not orders.is_plain(cliff, crossing, left)


REASONS = {
    "{younger} rests on {older}": rests_on,
    "{younger} cuts {older}": cuts,
    "{older} is cut off by {younger}": is_cut_off,
    "the base of {older} is no longer level": is_tipped,
    "the base of {older} dips just as {layer} does": is_tipped,
    "{younger} cuts tilted {layer}, and {layer} above it lacks that dip": bevels,
    "the base of {older} is stepped across {younger}": is_stepped,
    "the top of {younger} runs unbroken across the path of {older}": runs_unbroken,
    "the top of {younger} stays in line across the path of {older}": stays_in_line,
}


def check_reason(cliff, older, younger, reason, position, rings):
    """The reason has to name the two events as the legend does, and be true of the picture."""
    nouns = {
        "older": cliff.noun(older),
        "younger": cliff.noun(younger),
        "layer": f"({'|'.join(map(cliff.noun, cliff.letters('layer')))})",
    }
    [(check_picture, layers)] = [
        (check_picture, [noun[-1] for noun in found.groups()])
        for words, check_picture in REASONS.items()
        if (found := re.fullmatch(words.format(**nouns), reason[0].lower() + reason[1:]))
    ]
    check_picture(cliff, older, younger, position, *rings, *layers)


def check_remark(cliff, reason, remark, rings):
    """Only a step in a dipping contact has one, and it names the side that has dropped."""
    expected = ""
    if "is stepped" in reason and abs((left := edge_in(cliff, rings[0])).degrees) > 1:
        side = "right" if left.rise_to(rings[1]) < 0 else "left"
        expected = f" Allowing for its dip, it's lower on the {side}."
    assert remark == expected


def check_level(cliff, events, cuts, surfaces, tilts):
    assert len(cliff.kinds) in events and len(cliff.letters("fault", "dike")) == cuts
    assert len(cliff.letters("erosion surface")) == surfaces
    assert len(cliff.letters("tilting")) in tilts


def check_letters(cliff):
    """Each event in the legend but a tilt is drawn, under its own letter, and nothing else is."""
    assert set(cliff.polygons) == set(cliff.letters("layer", "dike"))
    lettered = {letter for _, letter in cliff.badges}
    assert lettered == set(cliff.kinds) - set(cliff.letters("tilting"))
    for at, letter in cliff.badges:
        if letter in cliff.polygons:
            assert cliff.rock_at(at) == letter
        else:
            assert {edge.kind for edge in cliff.edges_at(at)} == {cliff.kinds[letter]}


def check_dips(cliff):
    """Each layer has one dip, which its pattern follows, and the legend has a tilt for each dip."""
    for layer in cliff.letters("layer"):
        grain = Segment(0, cmath.rect(100, math.radians(cliff.pattern_dips[layer])))
        assert all(are_parallel(edge, grain) for edge in cliff.bedding(layer))
    dips = {cliff.pattern_dips[layer] for layer in cliff.letters("layer")} - {0}
    named = [cliff.pattern_dips[cliff.titles[tilt]] for tilt in cliff.letters("tilting")]
    assert sorted(named) == sorted(dips)


def check_answers(cliff, words, conclusions):
    """The key settles all that the picture does, and lists each of the other pairs once."""
    settled = orders.chained((older, younger) for older, younger, *_ in conclusions)
    missed = {order for order in orders.shown(cliff) - settled if set(order) <= set(cliff.kinds)}
    assert not missed, missed

    right_answer = re.search(r"oldest first (.*?) Any order", words)[1].split()
    assert sorted(right_answer) == sorted(cliff.kinds)
    assert settled <= set(combinations(right_answer, 2))

    listing = re.search(r"Either order is right (.*) What the contacts show", words)[1]
    listed = [
        (first[0].lower() + first[1:], second)
        for first, others in re.findall(r"(\w[\w ]*) may come before or after: (.*?)\.", listing)
        for second in others.split(", ")
    ]
    # The list goes by how many events are known to be older, and not by what really happened.
    ranked = sorted(cliff.kinds, key=lambda event: (sum(b == event for _, b in settled), event))
    open_pairs = [pair for pair in combinations(ranked, 2) if pair not in settled]
    assert listed == [(cliff.noun(a), cliff.noun(b)) for a, b in open_pairs]
    assert all({*pair} & {*cliff.letters("fault", "dike")} for pair in open_pairs)
    assert listed or listing == "None: the rock settles every pair."


def picture_in(file):
    """The rock, its lines and its letters, up to a sheet's legend or a key's rings."""
    with open(file) as page:
        return re.search(r"<defs>.*?(?=<text x=|<g fill='none')", page.read(), re.DOTALL)[0]


@contextmanager
def checking(code, label):
    """Says which cliff, and which part of its key, a failure is about."""
    try:
        yield
    except Exception as error:
        raise AssertionError(f"{code}: {label}") from error


def check(code):
    level, seed = code.split("-")
    canyon("new", ".", "--level", level, "--seed", seed)
    key = ElementTree.parse(f"{code}-key.svg")
    words = " ".join(text.text for text in key.findall(SVG + "text"))
    conclusions = re.findall(r"(\w) before (\w)\. (.*?) \((.*?)\)\.(.*?)(?= \w before|$)", words)
    rings = {}
    for (place, _), (_, number) in zip(marks(key, "circle[@r='7']"), marks(key, "circle[@r='9']")):
        rings.setdefault(int(number), []).append(place)

    with checking(code, "the sheet"):
        cliff = Cliff(f"{code}.svg")
        check_level(cliff, *LEVELS[level])
        check_letters(cliff)
        check_dips(cliff)
        assert picture_in(f"{code}-key.svg") == picture_in(f"{code}.svg")
        assert len(conclusions) == len(rings) >= 6
    for number, (older, younger, reason, position, remark) in enumerate(conclusions, 1):
        with checking(code, reason):
            check_reason(cliff, older, younger, reason, position, rings[number])
            check_remark(cliff, reason, remark, rings[number])
    with checking(code, "the one right answer and the either-order list"):
        check_answers(cliff, words, conclusions)


if __name__ == "__main__":
    count = int(sys.argv[1]) if sys.argv[1:] else 40
    seeds = [*range(count), *range(999_999, count, -1_000_000 // count)]
    codes = RARE + [f"{level}-{seed}" for level in LEVELS for seed in seeds]
    with ProcessPoolExecutor(4) as pool:
        list(pool.map(check, dict.fromkeys(codes)))
