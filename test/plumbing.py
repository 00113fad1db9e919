"""What the scripts in this folder share: running the built program, and reading what it prints.

Like them, it shares no code with the program. Each script keeps its own model and its own checks.
"""
import csv
import io
import os
import re
import subprocess
from fractions import Fraction
from typing import NamedTuple

# Each grid's title, and its lines per degree.
GRIDS = {
    "whole degrees": 1, "half degrees": 2, "quarter degrees": 4, "tens of minutes": 6,
    "tenths of a degree": 10, "fives of minutes": 12, "whole minutes": 60,
    "hundredths of a degree": 100, "half minutes": 120, "tens of seconds": 360,
    "tenths of a minute": 600, "thousandths of a degree": 1000, "whole seconds": 3600,
}

# Sites on a grid this fine stand in for measured ones, since any digits up to the ninth place are as likely.
MEASURED = 10**9


class Run(NamedTuple):
    code: int
    output: str
    messages: list[str]


class Listed(NamedTuple):
    """A record's line in the report."""

    follows: bool
    specimen: str
    typed: str
    original: str
    stated: str
    suggested: str
    remark: str = ""


class Section(NamedTuple):
    """One collection's part of the report. `grid` and `odds` are None if it has no grid."""

    collection: str
    grid: str | None
    odds: int | None
    suggested: str
    records: list[Listed]


def table_of(records):
    """Each record is a collection, a specimen, a latitude, a longitude and an uncertainty."""
    text = io.StringIO()
    csv.writer(text).writerows([("collection", "specimen", "latitude", "longitude", "uncertainty_m"), *records])
    return text.getvalue()


def run(arguments, table=""):
    """Runs the program with `table` as its standard input."""
    done = subprocess.run([os.environ["PROGRAM"], *arguments.split()], input=table.encode(), capture_output=True)
    return Run(done.returncode, done.stdout.decode(), done.stderr.decode().splitlines())


def output_of(arguments, table=""):
    """The same, for a run that has to end well."""
    done = run(arguments, table)
    assert done.code == 0, (done.code, done.messages)
    return done.output


def read_sheet(output):
    """Returns each row that --csv printed, by its headings."""
    assert output.startswith("\ufeff")
    return list(csv.DictReader(io.StringIO(output[1:])))


def read_report(output):
    """Returns the sections of a report that has no allowance."""
    return [read_section(text) for text in re.split(r"^(?=\S)", output, flags=re.MULTILINE)[1:]]


def read_section(text):
    title, verdict, uncertainty, *lines = text.splitlines()
    grid, odds = re.match(r"  Grid: (?:none|(.*), at odds of over ([\d,]+) to 1)", verdict).groups()
    records = []
    for line in lines:
        if line.startswith("  Records that"):
            follows = "follow" in line
        elif line and not line.startswith("    specimen "):
            records.append(Listed(follows, *re.split(" {2,}", line.strip())))

    return Section(
        collection=re.fullmatch(r"(.*): [\d,]+ records?", title)[1],
        grid=grid,
        odds=odds and int(odds.replace(",", "")),
        suggested=re.match(r"  Suggested uncertainty, from precision alone: (\d+) m", uncertainty)[1],
        records=records,
    )


def read_notation(notation):
    """Returns the signed degrees that an original such as 12°05'30"S stands for."""
    parts = re.fullmatch(r"""([\d.]+)°(?:([\d.]+)')?(?:(\d+)")?([NSEW])""", notation)
    degrees, minutes, seconds = (Fraction(part or 0) for part in parts.groups()[:3])
    assert minutes < 60 and seconds < 60, notation
    return (degrees + minutes / 60 + seconds / 3600) * (-1 if parts[4] in "SW" else 1)
