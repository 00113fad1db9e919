#!/usr/bin/env python3
"""Runs the built program on thousands of mostly small collections in mixed notations.

Each has to get a result, and a grid only if two of its sites are on it.
"""
import csv
import io
import os
import random
import subprocess
from collections import defaultdict
from decimal import ROUND_DOWN, ROUND_HALF_UP, Decimal

PER_DEGREE = [1, 2, 4, 6, 10, 12, 60, 100, 120, 360, 600, 1000, 3600, 10**9]
rng = random.Random(1)


def part():
    """Returns some sites that were written in one notation, and converted in one way."""
    per_degree = rng.choice(PER_DEGREE)
    last_place = Decimal(1).scaleb(-rng.choice([1, 2, 3, 4, 5, 6, 6, 6, 6, 8, 15]))
    rounding, padding = rng.choice([ROUND_DOWN, ROUND_HALF_UP]), rng.choice(["", "", "", "000"])

    def coordinate(limit):
        degrees = Decimal(rng.randint(-limit * per_degree, limit * per_degree)) / per_degree
        return f"{degrees.quantize(last_place, rounding):f}{padding}"

    sites = [(coordinate(90), coordinate(180)) for _ in range(rng.choice([1, 1, 1, 2, 2, 3, 5, 12]))]
    return sites + sites[:1] * rng.choice([0, 0, 0, 3])


records = [(f"c{number}", *site) for number in range(5_000) for _ in range(rng.randint(2, 3)) for site in part()]
with open("mixed.csv", "w", newline="") as file:
    writer = csv.writer(file)
    writer.writerow(["specimen", "collection", "latitude", "longitude", "uncertainty_m"])
    writer.writerows((f"s{number}", *record, "") for number, record in enumerate(records))

output = subprocess.run([os.environ["PROGRAM"], "--csv", "mixed.csv"], check=True, stdout=subprocess.PIPE)
rows = list(csv.DictReader(io.StringIO(output.stdout.decode("utf-8-sig"))))
assert [row["collection"] for row in rows] == [record[0] for record in records]

collections = defaultdict(list)
for row in rows:
    collections[row["collection"]].append(row)

for members in collections.values():
    if grid := members[0]["collection_grid"]:
        assert len({(row["latitude"], row["longitude"]) for row in members if row["grid"] == grid}) >= 2, members

print(f"{len(rows)} records in {len(collections)} mixed collections")
