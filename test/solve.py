#!/usr/bin/env python3
"""Solves the built program's puzzles from their printed pages alone, as a child would, and checks
the answers against the key. It shares no code with the program, and tries every number of
beams with every overlap, with and without an ancient oak, and every length of beam."""
import itertools
import math
import operator
import os
import re
import subprocess
import xml.etree.ElementTree as ElementTree
from pathlib import Path

SVG = "{http://www.w3.org/2000/svg}"
NARROW, MIDDLING, WIDE = range(3)
OAK = "The living oak"


def groups(element, name):
    return [group for group in element.iter(SVG + "g") if group.get("class") == name]


def words(element):
    return "\n".join(text.text for text in element.iter(SVG + "text"))


def heights(element):
    [rings] = groups(element, "rings")
    return [int(bar.get("height")) for bar in rings]


def numbers_on(strip):
    [numbers] = groups(strip, "numbers")
    return [int(number.text) for number in numbers]


def name_of(element):
    return re.search(r"The living oak(, piece \d of \d)?|Beam \w: the [A-Za-z' ]+", words(element))[0]


def check_slots(strip):
    """Each bar stands alone in a 4.5 mm slot, above its number, and they count down by ones."""
    [bars], [numbers], [slots] = (groups(strip, name) for name in ["rings", "numbers", "slots"])
    edges = sorted({int(line.get("x1")) for line in slots})
    assert edges == [45 * ring for ring in range(len(bars) + 1)]
    assert [number - numbers_on(strip)[-1] for number in numbers_on(strip)] == list(reversed(range(len(bars))))
    for left, right, bar, number in zip(edges, edges[1:], bars, numbers):
        assert (int(bar.get("x")), int(bar.get("width"))) == (left + 6, 33)
        assert int(bar.get("y")) + int(bar.get("height")) == 0
        assert left < int(number.get("x")) < right


def kinds(bars):
    """Sorts the bars by eye, and not by the program's rule: it splits them at each clear step in
    height. The tallest are wide, but a short strip may lack one of the other two kinds."""
    sizes = sorted(set(bars))

    # In a puzzle with wet years, a gap within a kind is at most 17% of the tallest bar, and one
    # between two kinds is at least 20%.
    steps = [below for below, above in zip(sizes, sizes[1:]) if above - below > 0.18 * sizes[-1]]
    assert len(steps) in (1, 2)
    if len(steps) == 2:
        present = [NARROW, MIDDLING, WIDE]
    else:
        present = [NARROW if sizes[0] < sizes[-1] / 2 else MIDDLING, WIDE]
    return [present[sum(bar > below for below in steps)] for bar in bars]


def matches(upper, lower, min_overlap):
    """Returns each shift at which the strips match, and checks that all the others are plainly wrong."""
    found = []
    for shift in range(-len(lower), len(upper)):
        above, below = upper[max(shift, 0):], lower[max(-shift, 0):]
        shared = min(len(above), len(below))
        if shared < min_overlap:
            continue
        differences = sum(map(operator.ne, above, below))
        if differences:
            assert differences >= 3 and ((NARROW, WIDE) in zip(above, below) or (WIDE, NARROW) in zip(above, below))
        else:
            found.append((shift, shared))
    return found


def taped(pieces):
    """Follows the tabs from the bark, and returns the pieces as they then lie, from left to right."""
    [piece] = [piece for piece in pieces.values() if "BARK" in words(piece)]
    row = [piece]
    while "OLDEST RING" not in words(row[0]):
        under = re.search(r"UNDER PIECE (\d)", words(row[0]))[1]
        row.insert(0, pieces[f"{OAK}, piece {under} of {len(pieces)}"])
    assert len(row) == len(pieces)
    return row


def check_loose_pieces(row, rings, first_beam, min_overlap):
    """Whichever of the pieces are taped so far, they fit nothing but the first beam, at the oldest end."""
    loose = [kinds(heights(piece)) for piece in row]
    assert sum(loose, []) == rings[OAK]
    for one, other in itertools.combinations(loose, 2):
        assert not matches(one, other, min_overlap)
    true_place = matches(rings[OAK], rings[first_beam], min_overlap)
    for start, end in itertools.combinations(range(len(row) + 1), 2):
        for beam in rings.keys() - {OAK}:
            expected = true_place if (start, beam) == (0, first_beam) else []
            assert matches(sum(loose[start:end], []), rings[beam], min_overlap) == expected


def check_puzzle(folder, beams, oak_rings, beam_rings):
    worksheet = ElementTree.parse(folder / "worksheet.svg").getroot()
    min_overlap = int(re.search(r"at least (\d+) rings", words(worksheet))[1])
    cutouts = [strip for path in folder.glob("strips-*.svg")
               for strip in groups(ElementTree.parse(path).getroot(), "strip")]
    strips = {name_of(strip): strip for strip in cutouts}
    assert len(strips) == len(cutouts) == beams + (math.ceil(oak_rings / 50) if oak_rings else 1)
    for strip in cutouts:
        check_slots(strip)

    oak = taped({name: strip for name, strip in strips.items() if name.startswith(OAK)})
    rows = {OAK: oak} | {name: [strip] for name, strip in strips.items() if name.startswith("Beam")}
    bars = {name: sum(map(heights, row), []) for name, row in rows.items()}
    numbers = {name: sum(map(numbers_on, row), []) for name, row in rows.items()}
    assert all(numbers[name] == list(reversed(range(len(bars[name])))) for name in rows)
    if beam_rings:
        assert all(len(bars[name]) == beam_rings for name in rows if name != OAK or not oak_rings)

    rings = {name: kinds(bars[name]) for name in rows}
    joins = [(upper, lower, shift, shared) for upper, lower in itertools.permutations(rings, 2)
             for shift, shared in matches(rings[upper], rings[lower], min_overlap) if shift <= 0]
    assert len(joins) == beams

    key = ElementTree.parse(folder / "key.svg").getroot()
    answers = {name_of(link): link for link in groups(key, "link")}
    assert {name: heights(link) for name, link in answers.items()} == {
        name: heights(row[0]) for name, row in rows.items()}

    latest = OAK
    years = {latest: int(re.search(r"Ring 0 grew in (\d+)", words(oak[-1]))[1])}
    for _ in range(beams):
        [(beam, shift, shared)] = [join[1:] for join in joins if join[0] == latest]
        ring_above = numbers[latest][shift + len(rings[beam]) - 1]
        years[beam] = years[latest] - ring_above
        upper = "the oak" if latest == OAK else "beam " + latest[5]
        assert words(answers[beam]).split("\n") == [
            f"{beam}, felled {years[beam]}",
            f"Under ring {ring_above} of {upper}: {years[latest]} − {ring_above} = {years[beam]}",
            f"{len(rings[beam])} rings from {years[beam] - len(rings[beam]) + 1}, with an overlap of {shared}",
        ]
        latest = beam
    assert years.keys() == rows.keys()

    first, last = latest, list(years)[1]
    assert (f"began in {years[first]} with {first[8:]}. Its last building was {last[8:]}, "
            f"{years[last] - years[first]} years later.") in words(key)
    undrawn = numbers_on(oak[0])[-1]
    check_timeline(key, answers, years | {OAK: years[OAK] - undrawn})

    if oak_rings:
        assert len(rings[OAK]) == oak_rings
        assert f"went up {years[OAK] - years[last]} years before the oak's ring 0." in words(key)
        assert f" {undrawn} more rings follow, up to {years[OAK]}" in words(answers[OAK])
        check_loose_pieces(oak, rings, last, min_overlap)


def check_timeline(key, answers, last_years):
    """On the key, each year's line runs through the bar of the ring that grew in it."""
    [axis] = groups(key, "axis")
    marks = {int(text.text): int(text.get("x")) for text in axis.iter(SVG + "text")}
    for name, link in answers.items():
        left, _, scale, _ = map(float, re.findall(r"[\d.]+", link[0].get("transform")))
        for age, bar in enumerate(reversed(groups(link, "rings")[0])):
            if last_years[name] - age in marks:
                middle = left + scale * (int(bar.get("x")) + int(bar.get("width")) / 2)
                assert abs(middle - marks[last_years[name] - age]) < scale * 45 / 2


def check_options(options, beams, oak_rings, beam_rings=None):
    if oak_rings:
        options += f" --oak {oak_rings}"
    if beam_rings:
        options += f" --rings {beam_rings}"
    print(options, flush=True)
    subprocess.run([os.environ["PROGRAM"], "puzzle", *options.split()], check=True, stdout=subprocess.DEVNULL)
    check_puzzle(Path("puzzle"), beams, oak_rings, beam_rings)


for seed, (beams, overlap) in enumerate(itertools.product(range(2, 13), range(8, 21))):
    options = f"--seed {seed} --beams {beams} --overlap {overlap} --year {[1000, 2026, 9999][seed % 3]}"
    check_options(options, beams, None)
    check_options(options, beams, 100 + seed * 37 % 301)

for oak_rings, overlap in itertools.product([100, 101, 351, 400], [8, 20]):
    check_options(f"--seed 1 --beams 12 --overlap {overlap} --year 1000", 12, oak_rings)

# Short beams with long overlaps are the ones that could fit under two strips.
lengths = [*itertools.product(range(26, 55), [8, 20]), *itertools.product([25], range(8, 21))]
for seed, (beam_rings, overlap) in enumerate(lengths):
    beams = 2 + seed % 11
    oak_rings = 100 + seed if seed % 3 == 0 else None
    check_options(f"--seed {seed} --beams {beams} --overlap {overlap} --year 2026", beams, oak_rings, beam_rings)

for beam_rings, overlap in itertools.product([25, 54], [8, 20]):
    check_options(f"--seed 1 --beams 12 --overlap {overlap} --year 1000", 12, 400, beam_rings)

# These seeds' first weather is a dead end.
for seed, beam_rings in [(67174, 54), (498567, 25)]:
    check_options(f"--seed {seed} --beams 12 --overlap 8 --year 2026", 12, None, beam_rings)

# Beam D has no middling ring.
check_options("--seed 951358 --beams 12 --overlap 19 --year 2026", 12, None, 26)

# These have no wet year, so their ordinary years look wide.
for seed in [170879486, 2952677338]:
    check_options(f"--seed {seed} --beams 2 --overlap 20 --year 2026", 2, None, 25)
