#!/usr/bin/env python3
"""Reads the answer boxes back from saved sheets, and checks them against both forms of the key.

An argument sets how many seeds to try at each level.
"""
import re
import sys
from concurrent.futures import ProcessPoolExecutor
from xml.etree import ElementTree

from cliff import SVG
from program import canyon


def take_letter(row, box):
    """Removes the letter that's in a box and returns it, or returns _ if there's none."""
    left, width, height = (float(box.get(name)) for name in ["x", "width", "height"])
    for text in row.findall(SVG + "text"):
        x, y = float(text.get("x")), float(text.get("y"))
        if left <= x <= left + width and 0 <= y <= height:
            assert text.get("font-weight") == "bold" and text.get("text-anchor") == "middle"
            capital_height = 0.72 * float(text.get("font-size"))
            assert x == left + width / 2 and abs(y - capital_height / 2 - height / 2) < 0.5
            row.remove(text)
            return text.text
    return "_"


def expected_boxes(key, given):
    """Fills the boxes as a student would, for as long as just one event could come next."""
    conclusions = re.findall(r"\d\. (\w) before (\w)\.", key)
    unplaced, filled = set(key.splitlines()[3].split()), []
    while len(filled) < given and len(unplaced) > 2:
        could_be_next = unplaced - {younger for older, younger in conclusions if older in unplaced}
        if len(could_be_next) != 1:
            break
        filled += could_be_next
        unplaced -= could_be_next
    return filled + ["_"] * len(unplaced)


def check(level, seed, given):
    code, name = f"{level}-{seed}", f"{level}-{seed}-given-{given}"
    canyon("new", name, "--level", level, "--seed", seed)
    canyon("new", name, "--level", level, "--seed", seed, "--given", given)
    sheet, saved_key, plain_sheet, plain_key = (
        ElementTree.parse(f"{name}/{file}.svg").getroot()
        for file in [name, f"{name}-key", code, f"{code}-key"]
    )
    printed_key = canyon("key", code, "--given", given)

    row = sheet.find(f"{SVG}g[{SVG}text='oldest']")
    boxes = [take_letter(row, box) for box in row.findall(f".//{SVG}rect")]
    assert boxes == expected_boxes(printed_key, given), name
    assert ElementTree.tostring(sheet) == ElementTree.tostring(plain_sheet), name

    line = f"Given on the sheet: {' '.join(boxes)}"
    assert f"is right.\n  {line}\n\nEither order is right\n" in printed_key, name
    words = [text.text for text in saved_key.findall(SVG + "text")]
    assert words.pop(words.index("Either order is right") - 1) == line, name
    assert words == [text.text for text in plain_key.findall(SVG + "text")], name


if __name__ == "__main__":
    count = int(sys.argv[1]) if sys.argv[1:] else 12
    cases = [
        (level, seed, given)
        for level in ["easy", "medium", "hard"]
        for seed in [*range(count), 2**64 - 1]
        for given in [1 + seed % 6, 99]
    ]
    with ProcessPoolExecutor(4) as pool:
        list(pool.map(check, *zip(*cases)))
