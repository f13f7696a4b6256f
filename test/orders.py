"""Works a sheet as a student would, from its picture and its ground rules, without the key.

An order is a pair (older, younger). A line with no letter stands for itself.
"""


def chained(orders):
    """Adds every order that follows from these."""
    orders = set(orders)
    for middle in {event for order in orders for event in order}:
        before = [older for older, younger in orders if younger == middle]
        after = [younger for older, younger in orders if older == middle]
        orders |= {(older, younger) for older in before for younger in after}
    return orders


def event_of(cliff, line):
    letters = [letter for letter in cliff.letters(line.kind) if line in cliff.pieces_of(letter)]
    return letters[0] if len(letters) == 1 else line


def covers_and_cuts(cliff):
    for edge in cliff.edges:
        dikes = [rock for rock in edge.rocks if rock in cliff.letters("dike")]
        if None in edge.rocks:
            continue
        if edge.kind == "erosion surface":
            surface = event_of(cliff, edge.line)
            yield from [(edge.below, surface), (surface, edge.above)]
        elif edge.kind == "fault":
            yield from [(rock, event_of(cliff, edge.line)) for rock in edge.rocks]
        elif not dikes:
            yield edge.below, edge.above
        else:
            walls = [line for line in cliff.lines if edge in line.edges]
            if len(dikes) == 2:
                walls = [wall for wall in walls if len(wall.edges) > 1]
            if len(walls) == 1:
                [dike] = [wall.letter for wall in walls]
                yield from [(rock, dike) for rock in edge.rocks if rock != dike]


def junctions(cliff):
    for line in cliff.lines:
        for end in line.ends if line.kind != "dike" else []:
            for through in cliff.lines:
                if through.reach_past(end) > 1:
                    yield event_of(cliff, line), event_of(cliff, through)


def tilts(cliff):
    dips = cliff.pattern_dips
    for tilt in cliff.letters("tilting"):
        alike = [each for each in cliff.letters("layer") if dips[each] == dips[cliff.titles[tilt]]]
        yield from [(layer, tilt) for layer in alike]
        for edge in cliff.edges_of("erosion surface"):
            if edge.below in alike and edge.above not in alike:
                yield tilt, event_of(cliff, edge.line)


def shown(cliff):
    """Every order between two letters that the picture shows, however faintly."""
    orders = chained([*covers_and_cuts(cliff), *junctions(cliff), *tilts(cliff)])
    return {order for order in orders if set(order) <= set(cliff.kinds)}
