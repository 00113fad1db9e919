#!/usr/bin/env python3
"""Runs the built program on a large made-up archive, and checks the rules on what it prints.

It shares no code with the program. An argument sets the size of the largest collections.
"""
import math
import random
import sys
from collections import defaultdict
from decimal import ROUND_DOWN, ROUND_HALF_UP, Decimal, getcontext
from pathlib import Path

from plumbing import GRIDS, MEASURED, output_of, read_notation, read_report, read_sheet, table_of

getcontext().prec = 80
LARGE = int(sys.argv[1]) if len(sys.argv) > 1 else 10_000
rng = random.Random(1)
records, expected_grid = {}, {}


def converter(places):
    def convert(degrees):
        rounding = rng.choice([ROUND_DOWN, ROUND_HALF_UP])
        return f"{degrees.quantize(Decimal(1).scaleb(-places), rounding):f}"
    return convert


def add(collection, count, per_degree, convert, grid):
    expected_grid[collection] = grid
    for _ in range(count):
        site = [convert(Decimal(rng.randint(-n * per_degree, n * per_degree)) / per_degree) for n in (90, 180)]
        stated = rng.choice(["", "", "0", "12.5", "3036.25", "250000"])
        records[f"s{len(records)}"] = (collection, *site, stated)


for title, per_degree in GRIDS.items():
    for places in (5, 6, 10, 30):
        add(f"{title} to {places}", 40, per_degree, converter(places), title)
    add(f"{title} as floats", 40, per_degree, lambda degrees: f"{float(degrees):.15f}", title)
    add(f"{title} alone", 1, per_degree, converter(6), "")
for number in range(1_000):
    add(f"measured {number}", rng.randint(2, 20), MEASURED, converter(rng.randint(2, 7)), "")
add("large measured", LARGE, MEASURED, converter(6), "")
add("large minutes", LARGE, 60, converter(6), "whole minutes")
add("large minutes", LARGE // 10, MEASURED, converter(6), "whole minutes")

table = table_of((collection, name, *cells) for name, (collection, *cells) in records.items())
Path("archive.csv").write_bytes(table.encode())
rows = read_sheet(output_of("--csv archive.csv"))
assert sorted(row["specimen"] for row in rows) == sorted(records)


def gives_back(notation, typed):
    degrees = read_notation(notation)
    value = Decimal(degrees.numerator) / degrees.denominator
    return any(value.quantize(Decimal(typed), rounding) == Decimal(typed) for rounding in (ROUND_DOWN, ROUND_HALF_UP))


def without_minus_zero(typed):
    return typed if Decimal(typed) else typed.removeprefix("-")


sites, measured_strays = defaultdict(set), 0
for row in rows:
    collection, latitude, longitude, stated = records[row["specimen"]]
    assert row["collection"] == collection and row["collection_grid"] == expected_grid[collection], row
    assert Decimal(row["suggested_m"]) >= Decimal(stated or 0) and row["stated_m"] == stated, row
    assert [row["latitude"], row["longitude"]] == [without_minus_zero(latitude), without_minus_zero(longitude)], row
    original = row["original_latitude"], row["original_longitude"]
    if any(original):
        assert gives_back(original[0], latitude) and gives_back(original[1], longitude), row
    else:
        assert not row["grid"] or collection.endswith("floats") or latitude[-1] == longitude[-1] == "0", row
    sites[collection, row["grid"]].add((latitude, longitude))
    measured_strays += "measured" in collection and row["grid"] != ""

assert all(len(sites[collection, grid]) >= 2 for collection, grid in expected_grid.items() if grid)

# The report lists each record once, under the same headings and with the same values as the CSV.
listed = [
    (
        section.collection, section.grid or "", section.suggested, record.follows,
        record.specimen, record.typed, record.original, record.stated, record.suggested,
    )
    for section in read_report(output_of("archive.csv"))
    for record in section.records
]
assert sorted(listed) == sorted(
    (
        row["collection"], row["collection_grid"], row["collection_suggested_m"], row["standing"] == "follows",
        row["specimen"], f"{row['latitude']} {row['longitude']}",
        f"{row['original_latitude']} {row['original_longitude']}".strip() or "-",
        row["stated_m"] or "-", row["suggested_m"],
    )
    for row in rows
)

# An allowance raises the two suggestions, and changes no other cell.
assert read_sheet(output_of("--csv --add 79 archive.csv")) == [
    row | {column: str(math.ceil(Decimal(row[column]) + 79)) for column in ("suggested_m", "collection_suggested_m")}
    for row in rows
]

# A coincidence may single out a record in about one collection in a hundred.
assert measured_strays <= 20, measured_strays
print(f"{len(rows)} records, of which {measured_strays} measured ones were given a grid of their own")
