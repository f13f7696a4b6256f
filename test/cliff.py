"""Reads a sheet's SVG back into rocks and lines, knowing only what's drawn on it.

A place is a complex number, in decimeters across and up from the picture's lower left corner.
"""
import cmath
import math
import re
from xml.etree import ElementTree

SVG = "{http://www.w3.org/2000/svg}"
WEIGHTS = {"contact": "1.4", "fault": "3.6", "erosion surface": "2.6", "ground": "1.8"}
CAPTIONS = {
    "layer": r"(.*) settles",
    "dike": r"(.*) dike intrudes",
    "fault": r"(Fault) slips",
    "erosion surface": r"(Erosion) cuts a surface",
    "tilting": r"Layer (\w) is first tilted",
}
WIDTH = 800
BADGE_RADIUS = 10
RING_RADIUS = 7
BLUR = 0.05  # The SVG has two decimals, so places that are this close may be the same.


def places(text):
    pairs = re.findall(r"([-\d.]+) ([-\d.]+)", text)
    return [complex(float(x) - 60, 550 - float(y)) for x, y in pairs]


def subpaths(path):
    return [places(part) for part in path.get("d").split("M")[1:]]


def marks(page, shape):
    """Returns the place and the text of each group that has this shape in it."""
    return [
        (places(group.get("transform"))[0], group.findtext(f".//{SVG}text"))
        for group in page.iter(SVG + "g")
        if group.find(SVG + shape) is not None
    ]


def letter_of(pattern_id):
    return chr(ord("A") + int(pattern_id.removeprefix("rock-")))


def unrippled(at):
    return at + 1.8j * math.sin((at.real + 60) * math.tau / 13)


class Segment:
    """Runs from left to right."""

    def __init__(self, start, end):
        self.start, self.end = start, end
        self.length = abs(end - start)
        self.direction = (end - start) / self.length if self.length else 1
        self.degrees = math.degrees(cmath.phase(self.direction))

    def places(self, count):
        return [self.start + (self.end - self.start) * (n + 0.5) / count for n in range(count)]

    def rise_to(self, at):
        """How far a place is above the segment's line, measured square to it."""
        return ((at - self.start) / self.direction).imag

    def distance(self, at):
        offset = (at - self.start) / self.direction
        return abs(offset - min(self.length, max(0, offset.real)))


def degrees_between(a, b):
    turn = abs(a.degrees - b.degrees)
    return min(turn, 180 - turn)


def are_parallel(a, b):
    return math.radians(degrees_between(a, b)) * min(a.length, b.length) < BLUR


class Edge(Segment):
    """One stroke of the picture."""

    def __init__(self, kind, start, end):
        super().__init__(start, end)
        self.kind, self.line = kind, None

    def find_rocks(self, cliff):
        """They're None if the stroke is too short, or a rock beside it too thin, to tell."""
        clear = (at for at in self.places(3) if cliff.edges_at(at) == [self])
        at, up = next(clear, None), self.direction * 0.5j * BLUR
        self.below, self.above = self.rocks = [
            None if at is None else cliff.rock_at(at + side) for side in (-up, up)
        ]

    def is_like(self, other):
        if None in other.rocks:
            return self.line is not None and other.line is self.line
        return (other.kind, other.rocks) == (self.kind, self.rocks)


class Line:
    """An unbroken piece of a fault, of an erosion surface or of a dike's wall."""

    def __init__(self, kind, edges, letter=None):
        self.kind, self.edges, self.letter = kind, edges, letter
        self.ends = [edges[0].start, edges[-1].end]
        self.chord = Segment(*self.ends)
        self.top = max(self.ends, key=lambda end: end.imag)

    def distance(self, at):
        return min(edge.distance(at) for edge in self.edges)

    def reach_past(self, at):
        """How far the line carries on both ways from a place, which is 0 if that isn't on it."""
        return min(abs(end - at) for end in self.ends) if self.distance(at) < BLUR else 0


def right_of(fault, at):
    """How far a place is to the right of a fault's line, however far that has to be carried on."""
    return -fault.chord.rise_to(at) / fault.chord.direction.imag


def runs(edges):
    """Strings edges together end to end. An erosion surface takes the fork that keeps the same rock
    above it, and any other line goes straight on."""

    def is_wavy(edge):
        return edge.kind == "erosion surface"

    def mismatch(joint):
        a, b = joint
        return a.above != b.above if is_wavy(a) else degrees_between(a, b)

    joints = [(a, b) for a in edges for b in edges if a is not b and abs(a.end - b.start) < 0.005]
    run_of = {edge: [edge] for edge in edges}
    for a, b in sorted(joints, key=mismatch):
        left, right = run_of[a], run_of[b]
        is_straight = Segment(left[0].start, right[-1].end).distance(a.end) < BLUR
        if left is not right and left[-1] is a and right[0] is b and (is_wavy(a) or is_straight):
            left += right
            run_of.update((edge, left) for edge in right)
    return [run for edge, run in run_of.items() if run[0] is edge]


class Cliff:
    def __init__(self, file):
        page = ElementTree.parse(file)
        self.read_legend(page)
        self.polygons = {
            letter_of(found[1]): subpaths(path)
            for path in page.iter(SVG + "path")
            if (found := re.fullmatch(r"url\(#(rock-\d+)\)", path.get("fill", "")))
        }
        self.pattern_dips = {
            letter_of(pattern.get("id")): -float(turn[1])
            for pattern in page.iter(SVG + "pattern")
            if (turn := re.match(r"rotate\((.*?)\)", pattern.get("patternTransform")))
        }

        # The legend's badges are placed within their entries, so they seem to be off the picture.
        badges = marks(page, f"circle[@r='{BADGE_RADIUS}']") + marks(page, "rect[@width='18']")
        self.badges = [(at, letter) for at, letter in badges if at.real > 0]

        self.edges = []
        for kind, weight in WEIGHTS.items():
            for stroke in subpaths(page.find(f"{SVG}path[@stroke-width='{weight}']")):
                ends = [stroke[0], stroke[-1]]
                if kind == "erosion surface":
                    ends = [unrippled(end) for end in ends]
                if ends[0] != ends[1]:
                    self.edges.append(Edge(kind, *ends))
        for edge in self.edges:
            edge.find_rocks(self)
        self.follow_lines()

    def read_legend(self, page):
        self.kinds, self.titles = {}, {}
        for entry in page.findall(SVG + "g"):
            if caption := entry.findtext(f"{SVG}text[@x='84']"):
                letter = entry.findtext(f".//{SVG}text")
                [(self.kinds[letter], self.titles[letter])] = [
                    (kind, found[1])
                    for kind, words in CAPTIONS.items()
                    if (found := re.fullmatch(words, caption))
                ]

    def follow_lines(self):
        self.lines = []
        for kind in ["fault", "erosion surface"]:
            for run in runs(self.edges_of(kind)):
                line = Line(kind, run)
                letters = [letter for at, letter in self.badges if line.distance(at) < BLUR]
                [line.letter] = letters or [None]
                self.lines.append(line)
                for edge in run:
                    edge.line = line

        # Where two dikes touch, the edge is in a wall of each, but only one of those carries on.
        for dike in self.letters("dike"):
            for side in (0, 1):
                edges = [e for e in self.edges_of("contact") if e.rocks[side] in (dike, None)]
                walls = [run for run in runs(edges) if any(edge.rocks[side] for edge in run)]
                self.lines += [Line("dike", wall, dike) for wall in walls]

    def letters(self, *kinds):
        return [letter for letter, kind in self.kinds.items() if kind in kinds]

    def noun(self, letter):
        kind = self.kinds[letter]
        return f"{self.titles[letter].lower() if kind == 'layer' else kind} {letter}"

    def is_bedding(self, edge):
        return edge.kind == "contact" and all(self.kinds.get(r) == "layer" for r in edge.rocks)

    def bedding(self, layer):
        """The contacts that show a layer's dip, longest first."""
        edges = [edge for edge in self.edges if self.is_bedding(edge) and layer in edge.rocks]
        return sorted(edges, key=lambda edge: -edge.length)

    def edges_of(self, kind):
        return [edge for edge in self.edges if edge.kind == kind]

    def lines_of(self, letter):
        return [line for line in self.lines if line.letter == letter]

    def pieces_of(self, letter):
        """An event's lines, and any with no letter that run the same way as one of those."""
        lettered = self.lines_of(letter)
        return lettered + [
            line for line in self.lines_of(None)
            if line.kind == self.kinds[letter] == "fault"
            and any(are_parallel(line.chord, other.chord) for other in lettered)
        ]

    def rock_at(self, at):
        """Rounding leaves hairline gaps between polygons, and a place in one goes to a neighbor."""
        return self.rock_within(0, at) or self.rock_within(0.01, at)

    def rock_within(self, gap, at):
        for letter, polygons in self.polygons.items():
            for low_left, low_right, top_right, top_left in polygons:
                if low_left.real <= at.real < low_right.real:
                    floor, ceiling = Segment(low_left, low_right), Segment(top_left, top_right)
                    if ceiling.rise_to(at) < gap and floor.rise_to(at) >= -gap:
                        return letter
        return None

    def edges_at(self, at):
        return [edge for edge in self.edges if edge.distance(at) < BLUR]

    def room(self, at, edge=None):
        """How far it's clear around a place. On an edge, any other contact is in the way."""
        others = self.edges_of("ground")
        if edge:
            others = [other for other in self.edges if not edge.is_like(other)]
        return min(
            [at.real, WIDTH - at.real, at.imag]
            + [abs(badge - at) - BADGE_RADIUS for badge, _ in self.badges]
            + [other.distance(at) for other in others]
        )
