#!/usr/bin/env python3
"""Solves the built program's puzzles from their printed pages alone, as a child would, and checks
the answers against the key. It shares no code with the program, and tries every plan."""
import itertools
import os
import re
import subprocess
import xml.etree.ElementTree as ElementTree
from pathlib import Path

SVG = "{http://www.w3.org/2000/svg}"
NARROW, MIDDLING, WIDE = range(3)


def groups(element, name):
    return [group for group in element.iter(SVG + "g") if group.get("class") == name]


def words(element):
    return "\n".join(text.text for text in element.iter(SVG + "text"))


def heights(element):
    [rings] = groups(element, "rings")
    return [int(bar.get("height")) for bar in rings]


def name_of(element):
    return re.search(r"The living oak|Beam \w: the [A-Za-z' ]+", words(element))[0]


def check_slots(strip):
    """Each bar stands alone in a 4.5 mm slot, above its number, and they count down to 0."""
    [bars], [numbers], [slots] = (groups(strip, name) for name in ["rings", "numbers", "slots"])
    edges = sorted({int(line.get("x1")) for line in slots})
    assert edges == [45 * ring for ring in range(len(bars) + 1)]
    assert [int(number.text) for number in numbers] == list(reversed(range(len(bars))))
    for left, right, bar, number in zip(edges, edges[1:], bars, numbers):
        assert (int(bar.get("x")), int(bar.get("width"))) == (left + 6, 33)
        assert int(bar.get("y")) + int(bar.get("height")) == 0
        assert left < int(number.get("x")) < right


def kinds(bars):
    """Sorts the bars by eye, and not by the program's rule: it splits them at the two largest gaps."""
    sizes = sorted(set(bars))
    gaps = sorted(zip(sizes, sizes[1:]), key=lambda gap: gap[1] - gap[0])[-2:]
    return [sum(bar > below for below, _ in gaps) for bar in bars]


def matches(upper, lower, min_overlap):
    """Returns each shift at which the strips match, and checks that all the others are plainly wrong."""
    found = []
    for shift in range(-len(lower), len(upper)):
        pairs = list(zip(upper[max(shift, 0):], lower[max(-shift, 0):]))
        if len(pairs) < min_overlap:
            continue
        differing = [{above, below} for above, below in pairs if above != below]
        if differing:
            assert len(differing) >= 3 and {NARROW, WIDE} in differing
        else:
            found.append((shift, len(pairs)))
    return found


def check_puzzle(folder, beams):
    worksheet = ElementTree.parse(folder / "worksheet.svg").getroot()
    min_overlap = int(re.search(r"at least (\d+) rings", words(worksheet))[1])
    cutouts = [strip for path in folder.glob("strips-*.svg")
               for strip in groups(ElementTree.parse(path).getroot(), "strip")]
    strips = {name_of(strip): strip for strip in cutouts}
    assert len(strips) == len(cutouts) == beams + 1
    for strip in cutouts:
        check_slots(strip)

    rings = {name: kinds(heights(strip)) for name, strip in strips.items()}
    joins = [(upper, lower, shift, shared) for upper, lower in itertools.permutations(rings, 2)
             for shift, shared in matches(rings[upper], rings[lower], min_overlap) if shift <= 0]
    assert len(joins) == beams

    key = ElementTree.parse(folder / "key.svg").getroot()
    answers = {name_of(link): link for link in groups(key, "link")}
    assert {name: heights(link) for name, link in answers.items()} == {
        name: heights(strip) for name, strip in strips.items()}

    latest = "The living oak"
    years = {latest: int(re.search(r"Ring 0 grew in (\d+)", words(strips[latest]))[1])}
    for _ in range(beams):
        [(beam, shift, shared)] = [join[1:] for join in joins if join[0] == latest]
        ring_above = int(groups(strips[latest], "numbers")[0][shift + len(rings[beam]) - 1].text)
        years[beam] = years[latest] - ring_above
        upper = "the oak" if latest == "The living oak" else "beam " + latest[5]
        assert words(answers[beam]).split("\n") == [
            f"{beam}, felled {years[beam]}",
            f"Under ring {ring_above} of {upper}: {years[latest]} − {ring_above} = {years[beam]}",
            f"{len(rings[beam])} rings from {years[beam] - len(rings[beam]) + 1}, with an overlap of {shared}",
        ]
        latest = beam
    assert years.keys() == strips.keys()

    first, last = latest, list(years)[1]
    assert (f"began in {years[first]} with {first[8:]}. Its last building was {last[8:]}, "
            f"{years[last] - years[first]} years later.") in words(key)
    check_timeline(key, answers, years)


def check_timeline(key, answers, last_years):
    """On the key, each year's line runs through the bar of the ring that grew in it."""
    [axis] = groups(key, "axis")
    marks = {int(text.text): int(text.get("x")) for text in axis.iter(SVG + "text")}
    for name, link in answers.items():
        left, _, scale, _ = map(float, re.findall(r"[\d.]+", link[0].get("transform")))
        for age, bar in enumerate(reversed(groups(link, "rings")[0])):
            if last_years[name] - age in marks:
                middle = left + scale * (int(bar.get("x")) + int(bar.get("width")) / 2)
                assert abs(middle - marks[last_years[name] - age]) < scale * 45 / 2


for seed, (beams, overlap) in enumerate(itertools.product(range(2, 13), range(8, 21))):
    options = f"--seed {seed} --beams {beams} --overlap {overlap} --year {[1000, 2026, 9999][seed % 3]}"
    print(options, flush=True)
    subprocess.run([os.environ["PROGRAM"], "puzzle", *options.split()], check=True, stdout=subprocess.DEVNULL)
    check_puzzle(Path("puzzle"), beams)
