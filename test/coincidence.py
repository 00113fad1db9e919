#!/usr/bin/env python3
"""Runs the built program on collections that crowd into a few kilometers, and checks its verdicts.

The measured ones have to get no grid. The odds of gridded ones have to be those of a slow model,
which shares no code with the program.
"""
import math
import random
import struct
from collections import Counter
from fractions import Fraction
from functools import cache

from plumbing import GRIDS, output_of, read_report, table_of

DEGREES_PER_KM = 1 / 111
rng = random.Random(1)


def report_on(collections):
    """Returns each collection's section. A collection is a list of sites, and a site is a pair of texts."""
    records = ((f"c{number}", "s", *site, "") for number, sites in enumerate(collections) for site in sites)
    sections = read_report(output_of("", table_of(records)))
    assert len(sections) == len(collections)
    return sections


def measured(count, km):
    """Returns sites that are scattered over a plot, strung along a road, or bunched at a few traps."""
    side = km * DEGREES_PER_KM
    north, east = rng.uniform(-70, 70), rng.uniform(-170, 170)
    if rng.random() < 0.5:
        # Where the plot surrounds a whole minute, the most sites match one by coincidence.
        north, east = round(north * 60) / 60, round(east * 60) / 60

    def anywhere():
        return rng.uniform(-side / 2, side / 2), rng.uniform(-side / 2, side / 2)

    shape = rng.choice(["plot", "road", "traps"])
    if shape == "plot":
        offsets = [anywhere() for _ in range(count)]
    elif shape == "road":
        slope = rng.choice([0, rng.uniform(-1, 1)])
        offsets = [(slope * along, along) for along, _ in (anywhere() for _ in range(count))]
    else:
        traps = [anywhere() for _ in range(rng.randint(2, 4))]
        offsets = [[rng.gauss(each, 0.01 * DEGREES_PER_KM) for each in rng.choice(traps)] for _ in range(count)]
    return [(north + up, east + across) for up, across in offsets]


def typed(sites, places):
    """Writes the sites as they are, without their trailing zeros, or padded with more.

    Three places aren't padded, since that rightly marks thousandths of a degree.
    """
    forms = [str, lambda text: text.rstrip("0")] + [lambda text: text + "00"] * (places > 3)
    form = rng.choice(forms)
    return [tuple(form(f"{degrees:.{places}f}") for degrees in site) for site in sites]


def unevenly_padded(sites, places):
    """Writes the longitudes to one place fewer than the latitudes, and fills both with zeros.

    No site is padded from three places on both, since that rightly marks thousandths of a degree.
    """
    texts = [(f"{north:.{places}f}00", f"{east:.{places - 1}f}000") for north, east in sites]
    return [site for site in texts if site[0][-3] != "0" or places > 4]


def noisy(sites, places):
    """Writes some of the coordinates with an error after the twelfth place.

    Both of a site's are left clean if it has only three places, since noise then marks thousandths as padding does.
    """
    def written(degrees, error):
        return f"{round(degrees, places) + error:.14f}" if error else f"{degrees:.{places}f}"

    def errors(site):
        is_short = all(round(degrees, places) == round(degrees, 3) for degrees in site)
        return [0 if is_short else rng.choice([0, 1e-13, -1e-13]) for _ in site]

    return [tuple(map(written, site, errors(site))) for site in sites]


def through_floats(sites, places):
    """Writes the sites as a database would, that stored them as single-precision floats."""
    def stored(degrees):
        return struct.unpack("f", struct.pack("f", round(degrees, places)))[0]

    printed = rng.choice([6, 8, 15])
    return [tuple(f"{stored(degrees):.{printed}f}" for degrees in site) for site in sites]


def check_measured(write, lengths):
    collections = [
        sites
        for places in lengths
        for km in (0.1, 0.5, 2, 8)
        for count, times in ((2, 300), (3, 300), (5, 200), (12, 100), (40, 20), (300, 2))
        for _ in range(times)
        if (sites := write(measured(count, km), places))
    ]
    gridded = [(sites, result) for sites, result in zip(collections, report_on(collections)) if result.grid]
    assert not gridded, gridded
    print(f"none of {len(collections)} crowded, measured collections was given a grid")


@cache
def line_of(units, places, per_degree):
    """Returns the nearest line that rounds or truncates to these digits, by trying all those nearby."""
    digits, step = abs(units), Fraction(10**places, per_degree)
    nearby = range(math.floor((digits - 1) / step), math.ceil((digits + 1) / step) + 1)
    lines = [line for line in nearby if digits in (math.floor(line * step), math.floor(line * step + Fraction(1, 2)))]
    line = min(lines, key=lambda line: abs(line * step - digits), default=None)
    return -line if line and units < 0 else line


def point_of(site, places, per_degree):
    return tuple(line_of(units, places, per_degree) for units in site)


@cache
def chance(places, per_degree):
    endings = range(10**places)
    return Fraction(sum(line_of(ending, places, per_degree) is not None for ending in endings), len(endings))


def odds_for(sites, places, per_degree):
    """Returns the odds for a grid, or None if it fails the test. The sites are in units of their last place."""
    points = [point_of(site, places, per_degree) for site in sorted(set(sites))]
    matches = [point for point in points if None not in point]
    misses = len(points) - len(matches)
    if len(set(matches)) < 2 or len(set(matches)) <= misses:
        return None

    # Nine sites in ten are on their collection's grid, and the tenth is anywhere.
    seen, ratios = set(), []
    for point in matches:
        fresh = {abs(line) for line in point} - seen
        seen |= fresh
        ratios.append(Fraction(9, 10) / chance(places, per_degree) ** len(fresh) + Fraction(1, 10))
    odds = math.prod(sorted(ratios)[:-1]) / 10**misses
    return odds if odds >= 1_000 else None


def is_on_coarser_grid(site, places, per_degree):
    """Returns whether a coarser grid among this one's lines has the site, and under a tenth of all sites."""
    return any(
        per_degree % coarser == 0 and chance(places, coarser) ** 2 < 0.1 and None not in point_of(site, places, coarser)
        for coarser in GRIDS.values() if coarser < per_degree
    )


def has_two_own(sites, places, per_degree):
    """Sites on coarser grids would match anyway, so a grid needs two others."""
    points = {point_of(site, places, per_degree) for site in sites if not is_on_coarser_grid(site, places, per_degree)}
    return sum(None not in point for point in points) >= 2


def partly_gridded(places):
    """Returns sites on a few neighboring lines of a grid, and some measured ones among them."""
    per_degree, side = rng.choice(list(GRIDS.values())), rng.choice([2, 3, 6, 20])
    corner = [rng.randint(-limit * per_degree, limit * per_degree) for limit in (60, 150)]
    convert = rng.choice([round, int])
    offsets = [[rng.randrange(side) for _ in corner] for _ in range(rng.choice([2, 3, 4, 6, 10, 20]))]
    offsets += [[Fraction(rng.uniform(0, side)) for _ in corner] for _ in range(rng.choice([0, 0, 1, 2, 4]))]
    sites = [
        tuple(convert(Fraction(start + lines, per_degree) * 10**places) for start, lines in zip(corner, offset))
        for offset in offsets
    ]

    # The model knows nothing of padding, so this leaves out the sites that could pass for padded.
    return [site for site in sites if places == 3 or math.gcd(*site, 100) not in (10, 20, 50)]


def check_odds():
    cases = [(sites, places) for places in (3, 4) for _ in range(1_500) if (sites := partly_gridded(places))]
    results = report_on([
        [[f"{units / 10**places:.{places}f}" for units in site] for site in sites] for sites, places in cases
    ])
    seen = Counter()
    for (sites, places), result in zip(cases, results):
        passing = [
            title for title, grid in GRIDS.items() if odds_for(sites, places, grid) and has_two_own(sites, places, grid)
        ]
        if not result.grid:
            # A grid that passes is only withheld if its sites stand apart on others.
            has_own_grids = any(record.remark.startswith("on ") for record in result.records)
            assert has_own_grids or not passing, (sites, places, passing)
            seen["none"] += 1
            continue

        per_degree = GRIDS[result.grid]
        majority = [site for site in sites if None not in point_of(site, places, per_degree)]
        assert has_two_own(sites, places, per_degree), (sites, places, result)

        odds = odds_for(sites, places, per_degree)
        if odds is None:
            odds = odds_for(majority, places, per_degree)
            seen["majority"] += 1
        assert odds and result.odds == 10 ** min(len(str(math.floor(odds))) - 1, 9), (sites, places, result)
        seen[result.odds] += 1

    # The cases have to reach every kind of verdict.
    assert all(seen[kind] >= 10 for kind in ["none", "majority", *(10**power for power in range(3, 10))]), seen
    print(f"{len(cases)} crowded collections got the model's odds")


check_measured(typed, (3, 4))
check_odds()
check_measured(through_floats, (4,))
check_measured(unevenly_padded, (4, 5))
check_measured(noisy, (4,))
