#!/usr/bin/env python3
"""Grades a thousand scrambled answers on ten hard cliffs, which has to take under five seconds.

The output is compared with scores that are worked out here, from the printed keys alone.
"""
import itertools
import os
import random
import re

from program import canyon


def processor_seconds():
    """Returns the time that canyon has used. A clock would also count the other scripts."""
    used = os.times()
    return used.children_user + used.children_system


def scrambled(right, rng):
    """Returns the right answer forward, backward or shuffled, with a few slips."""
    answer = rng.choice([right[:], right[::-1], rng.sample(right, len(right))])
    for _ in range(rng.randrange(5)):
        letter = answer.pop(rng.randrange(len(answer)))
        for written in rng.choice([letter, letter, letter, letter * 2, "", letter + "Z"]):
            answer.insert(rng.randint(0, len(answer)), written)
    return "".join(answer)


def chains_of(conclusions, events):
    chains = set(conclusions.values())
    for middle, older, younger in itertools.product(events, repeat=3):
        if (older, middle) in chains and (middle, younger) in chains:
            chains.add((older, younger))
    return chains


def fewest_lost(lost, broken):
    """A broken pair's first letter is lost, or else every letter that it's against is."""
    broken = [pair for pair in broken if lost.isdisjoint(pair)]
    if not broken:
        return sorted(lost)
    letter = broken[0][0]
    rivals = {other for pair in broken if letter in pair for other in pair} - {letter}
    choices = [fewest_lost(lost | more, broken) for more in ({letter}, rivals)]
    return min(choices, key=lambda choice: (len(choice), choice))


def expected_cells(answer, events, conclusions, chains):
    place = {event: answer.index(event) for event in events if answer.count(event) == 1}

    def is_backward(older, younger):
        return older in place and younger in place and place[older] > place[younger]

    lost = fewest_lost(set(events) - set(place), [pair for pair in chains if is_backward(*pair)])
    against = [number for number, pair in conclusions.items() if is_backward(*pair)]
    unknown = sorted(set(answer) - set(events))
    points = len(events) - max(len(lost), 1 if unknown else 0)
    numbers = [points, len(events), int(100 * points / len(events) + 0.5)]
    return [*map(str, numbers), *map(" ".join, [lost, against, unknown])]


def main():
    rng = random.Random(1)
    students = []
    for code in [f"hard-{seed}" for seed in range(300, 310)]:
        key = canyon("key", code)
        right = key.splitlines()[3].split()
        numbered = re.findall(r"(\d+)\. (\w) before (\w)\.", key)
        conclusions = {number: (older, younger) for number, older, younger in numbered}
        chains = chains_of(conclusions, right)
        for seat in range(100):
            answer = scrambled(right, rng)
            cells = ",".join(expected_cells(answer, right, conclusions, chains))
            students.append((f"Seat {seat},{code},{answer}", f"Seat {seat},{code},{cells}"))

    rng.shuffle(students)
    with open("class.csv", "w") as file:
        print("name,code,answer", *[row for row, _ in students], sep="\n", file=file)

    start = processor_seconds()
    printed = canyon("grade", "class.csv").splitlines()[1:]
    seconds = processor_seconds() - start
    print(f"{len(printed)} answers took {seconds:.2f} s")
    assert seconds < 5 and len(printed) == len(students)
    for found, (row, expected) in zip(printed, students):
        assert found == expected, (row, found, expected)


main()
