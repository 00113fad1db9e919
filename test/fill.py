#!/usr/bin/env python3
"""Fills made-up tables with the built program, and compares each byte with a plain model's.

The model follows the rules in README.md, and takes its suggestions from --csv, adding any allowance
itself. It never has to read a table, since it knows each cell as it was typed. An argument sets the
size of the largest table.
"""
import math
import random
import sys
from decimal import Decimal

from plumbing import MEASURED, output_of, read_sheet, run, table_of

LARGE = int(sys.argv[1]) if len(sys.argv) > 1 else 19_303
HEADINGS = {
    "collection": ["collection", "collectionCode"],
    "specimen": ["specimen", " CatalogNumber "],
    "latitude": ["latitude", "decimalLatitude"],
    "longitude": ["longitude", "decimalLongitude"],
    "stated": ["uncertainty_m", "coordinateUncertaintyInMeters"],
    "note": ["locality", ""],
    "remarks": ["georeferenceRemarks", " GEOREFERENCEREMARKS"],
}
STATED = ["", "", " ", "0", "0.0 m", "0.5", "12,5", " 030 m", "39", "2400", "2700.0", "250000", "NA"]
NOTES = ["", "", " ", "Mill pond ", "=1+1", "Añasco, by the mill; wet | shaded", '"', '""', "3°20'15\"", '"Camp"']
rng = random.Random(1)


def site(per_degree):
    if rng.random() < 0.33:
        return rng.choice([("", ""), ("", ""), (" ", ""), ("", "12.5"), ("NA", "NA")])
    padded, measured = (per_degree, 4, "00"), (MEASURED, rng.randint(1, 6), "")
    per_degree, places, zeros = rng.choice([(per_degree, 6, "")] * 6 + [padded, measured])
    return [f"{rng.randint(-n * per_degree, n * per_degree) / per_degree:.{places}f}{zeros}" for n in (80, 170)]


def make_rows(count, columns, notes):
    grids = {f"C{number}": rng.choice([1, 60, 60, 3600, 10**6]) for number in range(1 + count // 40)}
    names = list(grids)
    rows = [{column: rng.choice(HEADINGS[column]) for column in columns}]
    for number in range(count):
        collection = rng.choice(names)
        latitude, longitude = site(grids[collection])
        rows.append({
            "collection": collection if rng.random() < 0.97 else "", "specimen": f"s{number}",
            "latitude": latitude, "longitude": longitude, "stated": rng.choice(STATED),
            "note": rng.choice(notes), "remarks": rng.choice(notes),
        })
    return rows


def revision(result, own, allowance):
    """`own` is the figure that the record's grid or digits call for."""
    stated, suggested = Decimal(result["stated_m"] or 0), Decimal(result["suggested_m"])
    plus = f" plus {allowance} m" if allowance else ""
    if allowance:
        suggested = math.ceil(suggested + allowance)
    if not (stated < suggested if stated else suggested >= 30):
        return None
    if stated > own:
        reason = "its stated figure"
    elif result["grid"]:
        reason = result["grid"]
    else:
        reason = "its collection" if result["standing"] == "off_grid" and not result["stated_m"] else "its digits"
    reason += plus
    if result["original_latitude"]:
        reason += f": likely {result['original_latitude']} {result['original_longitude']}"
    return str(suggested), f"Uncertainty {suggested} m (was {result['stated_m'] or 'blank'}) for {reason}".replace('"', "″")


def own_figures(results):
    """Asks about the same records with 0 m stated, so that each gets what its grid or digits call for."""
    table = table_of((row["collection"], row["specimen"], row["latitude"], row["longitude"], 0) for row in results)
    return {row["specimen"]: int(row["suggested_m"]) for row in read_sheet(output_of("--csv", table))}


def check(count, separator, has_quoting, has_remarks, allowance=None):
    columns = [column for column in HEADINGS if has_remarks or column != "remarks"]
    rng.shuffle(columns)
    rows = make_rows(count, columns, NOTES + (["Two\r\nlines", "\n"] if has_quoting else []))
    if not has_quoting:
        rows[1]["note"] = '3" pipe'

    share_quoted = rng.choice([0, 0.3, 1]) if has_quoting else 0
    quoted = {(at, column) for at in range(len(rows)) for column in columns if rng.random() < share_quoted}
    start = rng.choice(["", "", "\ufeff", "\ufeff\r\n", "\n"])
    ends = [rng.choice(["\n", "\r\n"] * 5 + ["\n\n", "\r\n\r\n\n"]) for _ in rows]
    ends[-1] = rng.choice([ends[-1], ""])

    def needs_quotes(text):
        return has_quoting and any(mark in text for mark in separator + '"\n')

    quoted |= {(at, column) for at, row in enumerate(rows) for column in columns if needs_quotes(row[column])}

    def typed(at, column):
        text = rows[at][column]
        return '"' + text.replace('"', '""') + '"' if (at, column) in quoted or needs_quotes(text) else text

    def table():
        return start + "".join(separator.join(typed(at, column) for column in columns) + end for at, end in enumerate(ends))

    before = table()
    code, sheet, complaints = run("--csv", before)
    assert code in (0, 1), (before, complaints)
    results = {row["specimen"]: row for row in read_sheet(sheet)}
    own = own_figures(results.values())

    if not has_remarks:
        columns.append("remarks")
        for at, row in enumerate(rows):
            row["remarks"] = "" if at else "georeferenceRemarks"

    changed, named, complaints = 0, [], iter(complaints)
    for row in rows[1:]:
        if row["specimen"] not in results:
            complaint = next(complaints)
            named += [complaint] if (row["latitude"] + row["longitude"]).strip() else []
        elif change := revision(results[row["specimen"]], own[row["specimen"]], allowance):
            row["stated"], remark = change
            row["remarks"] = f"{row['remarks']} | {remark}" if row["remarks"].strip() else remark
            changed += 1

    after, code = table(), 1 if named else 0
    fill = f"--fill --add {allowance}" if allowance else "--fill"
    assert run(fill, before) == (code, after, named + [f"false-precision: {changed} of {count} rows changed"]), before
    code_again, again, messages = run(fill, after)
    assert (code_again, again, messages[-1]) == (code, after, f"false-precision: 0 of {count} rows changed"), before
    return changed


DIALECTS = [(",", True), (";", True), ("|", True), ("\t", True), ("\t", False)]
total = sum(
    check(count, separator, has_quoting, has_remarks)
    for count in (1, 4, 30, 200) for separator, has_quoting in DIALECTS for has_remarks in (False, True)
)
total += check(LARGE, ",", True, False)
assert total > LARGE // 10
total += sum(
    check(200, separator, has_quoting, has_remarks, allowance)
    for allowance in (1, 16, 100_000) for separator, has_quoting in DIALECTS for has_remarks in (False, True)
)
print(f"{total} rows changed as the model says")
