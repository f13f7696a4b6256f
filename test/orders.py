"""Works a sheet as a student would, from its picture and its ground rules, without the key.

An order is a pair (older, younger). A line with no letter stands for itself.
"""
from itertools import permutations

from cliff import BLUR, RING_RADIUS, right_of


def chained(orders):
    """Adds every order that follows from these."""
    orders = set(orders)
    for middle in {event for order in orders for event in order}:
        before = [older for older, younger in orders if younger == middle]
        after = [younger for older, younger in orders if older == middle]
        orders |= {(older, younger) for older in before for younger in after}
    return orders


def event_of(cliff, line):
    letters = [letter for letter in cliff.letters(line.kind) if line in cliff.pieces_of(letter)]
    return letters[0] if len(letters) == 1 else line


def covers_and_cuts(cliff):
    for edge in cliff.edges:
        dikes = [rock for rock in edge.rocks if rock in cliff.letters("dike")]
        if None in edge.rocks:
            continue
        if edge.kind == "erosion surface":
            surface = event_of(cliff, edge.line)
            yield from [(edge.below, surface), (surface, edge.above)]
        elif edge.kind == "fault":
            yield from [(rock, event_of(cliff, edge.line)) for rock in edge.rocks]
        elif not dikes:
            yield edge.below, edge.above
        else:
            walls = [line for line in cliff.lines if edge in line.edges]
            if len(dikes) == 2:
                walls = [wall for wall in walls if len(wall.edges) > 1]
            if len(walls) == 1:
                [dike] = [wall.letter for wall in walls]
                yield from [(rock, dike) for rock in edge.rocks if rock != dike]


def junctions(cliff):
    for line in cliff.lines:
        for end in line.ends if line.kind != "dike" else []:
            for through in cliff.lines:
                if through.reach_past(end) > 1:
                    yield event_of(cliff, line), event_of(cliff, through)


def tilts(cliff):
    dips = cliff.pattern_dips
    for tilt in cliff.letters("tilting"):
        alike = [each for each in cliff.letters("layer") if dips[each] == dips[cliff.titles[tilt]]]
        yield from [(layer, tilt) for layer in alike]
        for edge in cliff.edges_of("erosion surface"):
            if edge.below in alike and edge.above not in alike:
                yield tilt, event_of(cliff, edge.line)


def faults(cliff):
    return [(event_of(cliff, line), line) for line in cliff.lines if line.kind == "fault"]


def is_plain(cliff, at, edge):
    return cliff.room(at, edge) > RING_RADIUS + BLUR


def close_places(edge):
    return edge.places(round(2 * edge.length))


def could_have_stepped(cliff, layer, places, known):
    """The faults that could have made a step between two places on a layer's base."""
    suspects = set()
    for fault, line in faults(cliff):
        sides = [right_of(line, at) for at in places]
        if min(sides) < BLUR and max(sides) > -BLUR and (fault, layer) not in known:
            suspects.add(fault)
    return suspects


def steps(cliff, known):
    for left, right in permutations(filter(cliff.is_bedding, cliff.edges), 2):
        if left.rocks != right.rocks or min(left.length, right.length) < RING_RADIUS:
            continue
        for fault, line in faults(cliff):
            if (
                line.letter
                and (left.above, fault) not in known
                and abs(left.rise_to(right.start)) > 1
                and right_of(line, left.end) < BLUR
                and right_of(line, right.start) > -BLUR
                and could_have_stepped(cliff, left.above, [left.end, right.start], known) == {fault}
                and all(
                    any(is_plain(cliff, at, edge) for at in close_places(edge))
                    for edge in (left, right)
                )
            ):
                yield left.above, fault


def path_meets(line, segment):
    """Where a segment's line meets a fault's path, or None."""
    start, end = (segment.rise_to(end) for end in line.ends)
    if abs(start - end) < BLUR:
        return None
    at = line.ends[0] + (line.ends[1] - line.ends[0]) * start / (start - end)
    return at if at.imag > line.top.imag - BLUR else None


def could_have_moved(cliff, line, up_to, known):
    """The faults that could have moved a fault's path aside, on its way up to a place."""
    surfaces = [each for each in cliff.lines if each.kind == "erosion surface"]
    eroded_at = {
        fault: piece.top.imag
        for fault, piece in faults(cliff)
        if any(surface.reach_past(piece.top) > BLUR for surface in surfaces)
    }
    return {
        other
        for other, piece in faults(cliff)
        if other != line.letter
        and (other, line.letter) not in known
        and (at := path_meets(line, piece.chord))
        and at.imag < min(up_to.imag, eroded_at.get(other, up_to.imag)) + BLUR
    }


def are_in_line(a, b):
    short, long = sorted([a, b], key=lambda edge: edge.length)
    return a.rocks == b.rocks and abs(long.rise_to(short.start)) < 1


def lines_up_across(cliff, line, edge, crossing, known):
    """Whether a contact is plain and in line on both sides, with no other fault in between."""
    for other in {fault for fault, _ in faults(cliff) if (fault, edge.above) not in known}:
        paths = [piece for fault, piece in faults(cliff) if fault == other]
        if all(line.letter in could_have_moved(cliff, path, crossing, known) for path in paths):
            return False

    pieces = [each for each in cliff.bedding(edge.below) if are_in_line(edge, each)]
    places = [(at, piece) for piece in pieces for at in close_places(piece)]
    places.sort(key=lambda place: abs(place[0] - crossing))

    def nearest(side):
        beside = (place for place in places if (place[0] - crossing).real * side > 0)
        return next((at for at, piece in beside if is_plain(cliff, at, piece)), None)

    ends = [nearest(-1), nearest(1)]
    return all(ends) and could_have_stepped(cliff, edge.above, ends, known) <= {line.letter}


def crossings(cliff, known):
    for fault, line in faults(cliff):
        for edge in filter(cliff.is_bedding, cliff.edges):
            if (
                line.letter
                and (fault, edge.below) not in known
                and (at := path_meets(line, edge))
                and not could_have_moved(cliff, line, at, known)
                and (
                    (edge.distance(at) < BLUR and is_plain(cliff, at, edge))
                    or (edge.length > RING_RADIUS and lines_up_across(cliff, line, edge, at, known))
                )
            ):
                yield fault, edge.below


def shown(cliff):
    """Every order that a contact shows, however faintly, or that a fault's path shows plainly."""
    known = chained([*covers_and_cuts(cliff), *junctions(cliff), *tilts(cliff)])
    while more := {*steps(cliff, known), *crossings(cliff, known)}:
        known = chained(known | more)
    return known
