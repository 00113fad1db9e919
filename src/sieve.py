"""Finds the grid behind a collection's digits, and weighs it against coincidence.

Coincidence means that a coordinate's decimals are as likely to be any digits as any others. Chances
are exact fractions and odds are decimal logarithms, so every machine gives the same answer.
"""
from collections import Counter, defaultdict
from decimal import Decimal
from fractions import Fraction
from functools import cache
from math import prod
from typing import NamedTuple

from stet import Placement, Point, Proposal, Verdict

# A collection gets a grid only at odds of 1,000 to 1 or better.
MIN_ODDS_EXPONENT = 3

# The share of a gridded collection's sites that are expected to miss the grid.
MISS_RATE = Fraction(1, 10)

# Of the sites that are given a grid of their own, the share that may be there by coincidence.
FALSE_STRAY_RATE = Fraction(1, 100)


class Digits(NamedTuple):
    """A coordinate, whose value is units / 10**places. A site is a pair of them."""

    units: int
    places: int

    @classmethod
    def read(cls, text):
        typed = Decimal(text)
        places = -typed.as_tuple().exponent
        return cls(int(Fraction(typed) * 10**places), places)

    def shortened(self, places):
        if self.places <= places:
            return self
        return Digits(round(Fraction(self.units, 10 ** (self.places - places))), places)

    def line(self, per_degree):
        """Returns the nearest grid line that rounds or truncates to these digits, or None."""
        scale = 10**self.places
        below, shortfall = divmod(abs(self.units) * per_degree, scale)
        excess = scale - shortfall
        if 2 * shortfall <= per_degree and shortfall <= excess:
            line = below
        elif excess < per_degree:
            line = below + 1
        else:
            return None
        return -line if self.units < 0 else line


def places_of(site):
    return site[0].places, site[1].places


def matches(sites, spacing):
    """Maps each site that the grid could have produced to its point on the grid."""
    points = {}
    for site in sites:
        latitude = site[0].line(spacing.per_degree)
        if latitude is not None and (longitude := site[1].line(spacing.per_degree)) is not None:
            points[site] = (latitude, longitude)
    return points


@cache
def endings(per_degree, places):
    """Returns all the decimals that a grid's lines give, when they're rounded or truncated."""
    scale = 10**places
    truncated = {line * scale // per_degree for line in range(per_degree)}
    rounded = {(2 * line * scale + per_degree) // (2 * per_degree) % scale for line in range(per_degree)}
    return truncated | rounded


@cache
def chance(per_degree, places, given=None):
    """Returns the chance that coordinates with these numbers of places all match by coincidence.

    If they're already known to be on a finer grid, `given` is its lines per degree.
    """
    def share(each):
        if given is None:
            return Fraction(len(endings(per_degree, each)), 10**each)
        return Fraction(len(endings(per_degree, each) & endings(given, each)), len(endings(given, each)))

    return prod(map(share, places), start=Fraction(1))


@cache
def log10(fraction):
    return (Decimal(fraction.numerator) / fraction.denominator).log10()


def odds_exponent(spacing, points, misses, given=None):
    """Returns log10 of how much likelier the digits are on this grid than by coincidence.

    If the coincidence is that of sites on a finer grid, `given` is its lines per degree.
    """
    def longest_first(site):
        return -site[0].places - site[1].places, site

    # A grid line is evidence only once, however many sites lie along it.
    seen, fresh_places = set(), []
    for site in sorted(points, key=longest_first):
        lines = {abs(line): digits.places for digits, line in zip(site, points[site])}
        fresh_places.append(tuple(places for line, places in lines.items() if line not in seen))
        seen.update(lines)

    # The strongest match is left out, so that no one record can carry a collection.
    counts = Counter(fresh_places)
    if counts:
        counts[min(counts, key=lambda places: chance(spacing.per_degree, places, given))] -= 1
    return misses * log10(MISS_RATE) + sum(
        count * log10((1 - MISS_RATE) / chance(spacing.per_degree, places, given) + MISS_RATE)
        for places, count in counts.items()
    )


def is_widely_matched(spacing, points, sites):
    """Returns whether most sites are on the grid, after allowing for those that match by coincidence.

    Sites that are too short to miss it count neither way, and the matches have to outnumber them too.
    """
    if 2 * len(points) <= len(sites):
        return False

    telling = {point for site, point in points.items() if chance(spacing.per_degree, places_of(site)) < 1}
    misses = Counter(chance(spacing.per_degree, places_of(site)) for site in sites if site not in points)

    # Each miss implies so many sites that are off the grid too, and only match by luck.
    lucky = sum(count * each / (1 - each) for each, count in misses.items())
    too_short = len(set(points.values()) - telling)
    return len(telling) - lucky > misses.total() + lucky and len(telling) > max(too_short, 1)


def vouching(spacing, points, grids):
    """Returns the matches that are evidence for this grid. A site that's on a coarser one would match anyway."""
    return {site: point for site, point in points.items() if (grids[site] or spacing).per_degree >= spacing.per_degree}


def supported_grids(spacings, sites):
    """Maps each grid that passes the test for a collection's grid to its odds' exponent."""
    exponents, own_grids = {}, None
    for spacing in spacings:
        points = matches(sites, spacing)
        misses = len(sites) - len(points)
        if not is_widely_matched(spacing, points, sites):
            continue

        own_grids = own_grids or site_grids(spacings, sites, None)
        if odds_exponent(spacing, vouching(spacing, points, own_grids), misses) < MIN_ODDS_EXPONENT:
            continue

        if (exponent := odds_exponent(spacing, points, misses)) >= MIN_ODDS_EXPONENT:
            exponents[spacing] = exponent
    return exponents


def weigh(spacings, meanings):
    """Returns the supported grids. `meanings` maps sites as they were typed to their meaningful digits."""
    supported = supported_grids(spacings, set(meanings.values()))
    if not supported and any(typed != site for typed, site in meanings.items()):
        # The padding may itself mark a grid, as it does for thousandths of a degree.
        return supported_grids(spacings, set(meanings))
    return supported


def strays(spacing, sites, given):
    """Returns the sites whose match is too unlikely to turn up among this many, and their weight.

    This is Benjamini and Hochberg's test: the more such matches there are, the weaker each may be.
    """
    by_chance = defaultdict(set)
    for site in matches(sites, spacing):
        by_chance[chance(spacing.per_degree, places_of(site), given)].add(site)

    accepted, found, weight = (set(), 0), set(), 0
    for coincidence, group in sorted(by_chance.items()):
        found = found | group
        weight -= len(group) * log10(coincidence)
        if coincidence * len(sites) <= FALSE_STRAY_RATE * len(found):
            accepted = found, weight
    return accepted


def coarser_than(usual, spacings):
    return [spacing for spacing in spacings if usual is None or spacing.per_degree < usual.per_degree]


def assign(spacings, sites, usual):
    """Maps each site to `usual`, which may be None, unless it stands out on a coarser grid."""
    given = usual.per_degree if usual else None
    coarser = coarser_than(usual, spacings)
    candidates = [(spacing, *strays(spacing, sites, given)) for spacing in coarser]
    best, found, _ = max(candidates, key=lambda candidate: candidate[2], default=(None, None, 0))
    if not found:
        return dict.fromkeys(sites, usual)

    others = [spacing for spacing in coarser if spacing is not best]
    return assign(coarser, found, best) | assign(others, sites - found, usual)


def site_grids(spacings, sites, usual):
    """Maps each site to its grid or to None, in a collection whose grid is `usual`."""
    on_grid = set(matches(sites, usual)) if usual else set()
    return assign(spacings, on_grid, usual) | assign(spacings, sites - on_grid, None)


def points_on(spacing, grids):
    """Returns the separate points of the sites that were given this grid."""
    return set(matches([site for site, grid in grids.items() if grid is spacing], spacing).values())


def placement(site, spacing):
    return Placement(spacing.grid, Point(*matches([site], spacing)[site])) if spacing else None


def has_most_sites(spacing, grids):
    """Returns whether more than half of the sites were given this grid.

    Sites at one point count once, even if they were typed to different numbers of places.
    """
    twice_its_own, separate = 2 * len(points_on(spacing, grids)), set()
    for site, grid in grids.items():
        if len(separate) >= twice_its_own:
            break
        separate.add(matches([site], spacing).get(site) or placement(site, grid) or site)
    return len(separate) < twice_its_own


def stands_out_together(spacing, grids, usual):
    """Returns whether most sites match this grid, too well for a coincidence on the grid `usual` or on none."""
    points = matches(grids, spacing)
    misses = len(grids) - len(points)
    if not is_widely_matched(spacing, points, grids):
        return False

    # Matches that share their lines count for less, so the misses are discounted by as much.
    lines = {abs(line) for point in points.values() for line in point}
    discounted = Decimal(misses * len(lines)) / (2 * len(set(points.values())))
    given = usual.per_degree if usual else None
    return odds_exponent(spacing, vouching(spacing, points, grids), discounted, given) >= MIN_ODDS_EXPONENT


def majorities(spacings, grids, usual):
    """Yields each grid coarser than `usual` that most sites are on, and those sites.

    They may stand apart on it one by one. If their digits are too short for that, they may do so together.
    """
    coarser = coarser_than(usual, spacings)
    for spacing in coarser:
        if has_most_sites(spacing, grids):
            yield spacing, {site for site, grid in grids.items() if grid is spacing}

    for spacing in coarser:
        if stands_out_together(spacing, grids, usual):
            if_chosen = site_grids(spacings, set(grids), spacing)
            if has_most_sites(spacing, if_chosen):
                yield spacing, {site for site, grid in if_chosen.items() if grid is spacing}


def follow_majority(spacings, meanings, supported, usual, exponent):
    """Moves from the grid `usual`, which may be None, to a coarser one while most sites are on it.

    Returns the grid where that ends, its odds' exponent, and each site's grid.
    """
    grids = site_grids(spacings, set(meanings.values()), usual)
    for spacing, most in majorities(spacings, grids, usual):
        # A fine grid explains the sites on a coarser one too, so it can be likeliest with few of its own.
        if usual and spacing in supported:
            return follow_majority(spacings, meanings, supported, spacing, supported[spacing])

        # A line counts once but every miss counts, so the other sites could outweigh any majority.
        alone = weigh(spacings, {typed: site for typed, site in meanings.items() if site in most})
        if spacing in alone:
            points = matches(grids, spacing)
            whole = odds_exponent(spacing, points, len(grids) - len(points))
            exponent = whole if whole >= MIN_ODDS_EXPONENT else alone[spacing]
            return follow_majority(spacings, meanings, supported, spacing, exponent)
    return usual, exponent, grids


def settle(spacings, meanings):
    """Returns the collection's verdict or None, and each site's grid."""
    supported = weigh(spacings, meanings)
    likeliest = max(supported, key=supported.get, default=None)
    for start in (likeliest, None):
        usual, exponent, grids = follow_majority(spacings, meanings, supported, start, supported.get(start))
        if usual is None:
            return None, grids

        # The sites that stand apart can't vouch for the collection's grid.
        if len(points_on(usual, grids)) >= 2:
            return Verdict(usual.grid, int(exponent)), grids
    return None, site_grids(spacings, set(meanings.values()), None)


def sift(spacings, sites):
    typed = [(Digits.read(site.latitude), Digits.read(site.longitude)) for site in sites]
    meaningful = [
        (latitude.shortened(site.meaningful_places), longitude.shortened(site.meaningful_places))
        for site, (latitude, longitude) in zip(sites, typed)
    ]
    verdict, grids = settle(spacings, dict(zip(typed, meaningful)))
    return Proposal(verdict, [placement(site, grids[site]) for site in meaningful])
