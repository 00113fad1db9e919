#!/usr/bin/env python3
"""Runs the built program on thousands of mostly small collections in mixed notations.

Each has to get a result, whatever the order of its rows, a grid only if two of its sites are on it,
and an uncertainty that's enough for at least half of its sites.
"""
import random
from collections import defaultdict
from decimal import ROUND_DOWN, ROUND_HALF_UP, Decimal

from plumbing import GRIDS, MEASURED, output_of, read_notation, read_sheet, table_of

PER_DEGREE = [*GRIDS.values(), MEASURED]
rng = random.Random(1)


def part(side):
    """Returns some sites that were written in one notation, and converted in one way.

    They're in a square that's `side` lines across, or anywhere if that's None.
    """
    per_degree = rng.choice(PER_DEGREE)
    last_place = Decimal(1).scaleb(-rng.choice([1, 2, 3, 4, 5, 6, 6, 6, 6, 8, 15]))
    rounding, padding = rng.choice([ROUND_DOWN, ROUND_HALF_UP]), rng.choice(["", "", "", "000"])

    def coordinate(limit):
        if side:
            degrees = limit // 2 + Decimal(rng.randrange(side)) / per_degree
        else:
            degrees = Decimal(rng.randint(-limit * per_degree, limit * per_degree)) / per_degree
        return f"{degrees.quantize(last_place, rounding):f}{padding}"

    sites = [(coordinate(90), coordinate(180)) for _ in range(rng.choice([1, 1, 1, 2, 2, 3, 5, 12]))]
    return sites + sites[:1] * rng.choice([0, 0, 0, 3])


def sheet_for(records):
    """Every record states 0 m, so that it gets its own figure and never its collection's."""
    return read_sheet(output_of("--csv", table_of((*record, 0) for record in records)))


def site_of(row):
    if row["original_latitude"]:
        return read_notation(row["original_latitude"]), read_notation(row["original_longitude"])
    return Decimal(row["latitude"]), Decimal(row["longitude"]), row["grid"]


sites = [(f"c{number}", *site) for number in range(5_000) for _ in range(rng.randint(2, 3)) for site in part(None)]
sites += [(f"r{number}", *site) for number in range(1_000) for _ in range(2) for site in part(rng.choice([3, 9]))]
records = [(collection, f"s{number}", *site) for number, (collection, *site) in enumerate(sites)]
rows = sheet_for(records)
assert [row["collection"] for row in rows] == [site[0] for site in sites]

shuffled = sheet_for(rng.sample(records, len(records)))
assert {row["specimen"]: row for row in shuffled} == {row["specimen"]: row for row in rows}

collections = defaultdict(list)
for row in rows:
    collections[row["collection"]].append(row)

for members in collections.values():
    if grid := members[0]["collection_grid"]:
        assert len({(row["latitude"], row["longitude"]) for row in members if row["grid"] == grid}) >= 2, members

    # Where digits may be padding or noise, what's printed doesn't show which records are one site.
    if all(len(row["latitude"].partition(".")[2]) <= 12 and not row["latitude"].endswith("000") for row in members):
        figures = defaultdict(list)
        for row in members:
            figures[site_of(row)].append(int(row["suggested_m"]))
        short = sum(min(site) > int(members[0]["collection_suggested_m"]) for site in figures.values())
        assert 2 * short <= len(figures), members

print(f"{len(rows)} records in {len(collections)} mixed collections")
