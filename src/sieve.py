"""Finds the grid behind a collection's digits, and weighs it against coincidence.

Coincidence means that a coordinate's decimals are as likely to be any digits as any others. Chances
are exact fractions and odds are decimal logarithms, so every machine gives the same answer.
"""
from collections import Counter, defaultdict
from decimal import Decimal
from fractions import Fraction
from functools import cache
from math import inf, prod
from typing import NamedTuple

from stet import Placement, Point, Proposal, Verdict

# A collection gets a grid only at odds of 1,000 to 1 or better.
MIN_ODDS_EXPONENT = 3

# The share of a gridded collection's sites that are expected to miss the grid.
MISS_RATE = Fraction(1, 10)

# The same share, where the misses are on a finer grid. They're another notation, and not just slips.
FINER_MISS_RATE = Fraction(1, 3)

# Of the sites that are given a grid of their own, the share that may be there by coincidence.
FALSE_STRAY_RATE = Fraction(1, 100)

# The same share, for sites that also beat coincidence together.
FALSE_SHARE_RATE = Fraction(1, 10)

# A grid accounts for a site that matches it, unless this share of all sites would match anyway.
COMMON_MATCH = Fraction(1, 10)


class Digits(NamedTuple):
    """A coordinate, whose value is units / 10**places."""

    units: int
    places: int

    @classmethod
    def read(cls, text):
        typed = Decimal(text)
        places = -typed.as_tuple().exponent
        return cls(int(typed.scaleb(places)), places)

    def shortened(self, places):
        if self.places <= places:
            return self
        return Digits(round(Fraction(self.units, 10 ** (self.places - places))), places)

    def line(self, per_degree):
        """Returns the nearest grid line that rounds or truncates to these digits, or None."""
        scale = 10**self.places
        below, shortfall = divmod(abs(self.units) * per_degree, scale)
        excess = scale - shortfall
        if 2 * shortfall <= per_degree and shortfall <= excess:
            line = below
        elif excess < per_degree:
            line = below + 1
        else:
            return None
        return -line if self.units < 0 else line


class Site(NamedTuple):
    """Two coordinates, and the grids that could have produced them, each as its lines per degree.

    `coarsest` is the coarsest of those that accounts for them, or infinity.
    """

    latitude: Digits
    longitude: Digits
    grids: tuple[int, ...]
    coarsest: int | float

    @classmethod
    def of(cls, spacings, pair):
        latitude, longitude = pair
        grids = tuple(
            spacing.per_degree for spacing in spacings
            if latitude.line(spacing.per_degree) is not None and longitude.line(spacing.per_degree) is not None
        )
        return cls(latitude, longitude, *with_coarsest(grids, places_of(pair)))


@cache
def with_coarsest(grids, places):
    """This is cached, so that a large collection's sites share their answers."""
    return grids, next((each for each in grids if chance(each, places) < COMMON_MATCH), inf)


def places_of(site):
    return site[0].places, site[1].places


def matches(sites, spacing):
    """Maps each site that the grid could have produced to its point on the grid."""
    per_degree = spacing.per_degree
    return {site: (site[0].line(per_degree), site[1].line(per_degree)) for site in sites if per_degree in site.grids}


@cache
def endings(per_degree, places):
    """Returns all the decimals that a grid's lines give, when they're rounded or truncated."""
    scale = 10**places
    truncated = {line * scale // per_degree for line in range(per_degree)}
    rounded = {(2 * line * scale + per_degree) // (2 * per_degree) % scale for line in range(per_degree)}
    return truncated | rounded


@cache
def chance(per_degree, places, given=None):
    """Returns the chance that coordinates with these numbers of places all match by coincidence.

    If they're already known to be on a finer grid, `given` is its lines per degree.
    """
    def share(each):
        if given is None:
            return Fraction(len(endings(per_degree, each)), 10**each)
        return Fraction(len(endings(per_degree, each) & endings(given, each)), len(endings(given, each)))

    return prod(map(share, places), start=Fraction(1))


@cache
def log10(fraction):
    return (Decimal(fraction.numerator) / fraction.denominator).log10()


def fresh_lines(points):
    """Counts the matches by their coordinates' places. A grid line counts once, however many sites lie along it."""
    def longest_first(site):
        return -site[0].places - site[1].places, site

    seen, counts = set(), Counter()
    for site in sorted(points, key=longest_first):
        lines = {abs(line): digits.places for digits, line in zip(site, points[site])}
        counts[tuple(places for line, places in lines.items() if line not in seen)] += 1
        seen.update(lines)
    return counts


def miss_rate(given):
    return FINER_MISS_RATE if given else MISS_RATE


def evidence(spacing, counts, given):
    """Returns log10 of how much likelier these matches are on this grid than by coincidence.

    If the coincidence is that of sites on a finer grid, `given` is its lines per degree.
    """
    return sum(
        count * log10((1 - miss_rate(given)) / chance(spacing.per_degree, places, given) + miss_rate(given))
        for places, count in counts.items()
    )


def odds_exponent(spacing, points, misses, given=None):
    """Returns the evidence for a collection's grid, less that of its misses."""
    # The strongest match is left out, so that no one record can carry a collection.
    counts = fresh_lines(points)
    if counts:
        counts[min(counts, key=lambda places: chance(spacing.per_degree, places, given))] -= 1
    return misses * log10(miss_rate(given)) + evidence(spacing, counts, given)


def discounted(misses, groups):
    """Matches that share their lines count for less, so this discounts the misses by as much.

    Each group has the matches of one grid.
    """
    lines = sum(len({abs(line) for point in points.values() for line in point}) for points in groups)
    return Decimal(misses * lines) / (2 * sum(len(set(points.values())) for points in groups))


def is_widely_matched(spacing, points, sites, given=None):
    """Returns whether most sites are on the grid, after allowing for those that match by coincidence.

    Sites that are too short to miss it count neither way, and the matches have to outnumber them too.
    """
    if 2 * len(points) <= len(sites):
        return False

    telling = {point for site, point in points.items() if chance(spacing.per_degree, places_of(site)) < 1}
    misses = Counter(chance(spacing.per_degree, places_of(site), given) for site in sites if site not in points)

    # Each miss implies so many sites that are off the grid too, and only match by luck.
    lucky = sum(count * each / (1 - each) for each, count in misses.items())
    too_short = len(set(points.values()) - telling)
    return len(telling) - lucky > misses.total() + lucky and len(telling) > max(too_short, 1)


def own_matches(spacing, matched):
    """Returns the matches that wouldn't match anyway. There are none if coarser grids account for them all.

    A site would match anyway if it's on a coarser grid whose lines are all among this one's.
    """
    per_degree = spacing.per_degree
    if all(site.coarsest < per_degree for site in matched):
        return set()
    return {site for site in matched if site.coarsest >= per_degree or per_degree % site.coarsest}


def has_two_points(spacing, matched):
    points = (matches([site], spacing)[site] for site in matched)
    first = next(points, None)
    return any(point != first for point in points)


def vouching(spacing, points, grids):
    """Returns the matches that are evidence for a collection's grid, where `grids` is what they'd get without it."""
    if not has_two_points(spacing, own_matches(spacing, points)):
        return {}
    return {site: point for site, point in points.items() if (grids[site] or spacing).per_degree >= spacing.per_degree}


def supported_grids(spacings, sites):
    """Maps each grid that passes the test for a collection's grid to its odds' exponent."""
    exponents, own_grids = {}, None
    for spacing in spacings:
        points = matches(sites, spacing)
        misses = len(sites) - len(points)
        if not is_widely_matched(spacing, points, sites):
            continue

        own_grids = own_grids or site_grids(spacings, sites, None)
        if odds_exponent(spacing, vouching(spacing, points, own_grids), misses) < MIN_ODDS_EXPONENT:
            continue

        # The sites that would stand apart on coarser grids can't make up its majority.
        apart = {site for site, grid in assign(spacings, set(points), spacing).items() if grid is not spacing}
        if apart and not is_widely_matched(spacing, matches(sites - apart, spacing), sites - apart):
            continue

        if (exponent := odds_exponent(spacing, points, misses)) >= MIN_ODDS_EXPONENT:
            exponents[spacing] = exponent
    return exponents


def weigh(spacings, meanings):
    """Returns the supported grids. `meanings` pairs coordinates as they were typed with their sites."""
    supported = supported_grids(spacings, {site for _, site in meanings})
    if not supported and any(typed != site[:2] for typed, site in meanings):
        # The padding may itself mark a grid, as it does for thousandths of a degree.
        return supported_grids(spacings, {Site.of(spacings, typed) for typed, _ in meanings})
    return supported


def is_rare(coincidence, found, among):
    """This is Benjamini and Hochberg's test: the more such matches there are, the weaker each may be."""
    return coincidence * among <= FALSE_STRAY_RATE * found


def strays(spacing, sites, given, test):
    """Returns the sites whose matches pass the test among this many, and their weight.

    Only the grid's own matches are tested. The others join them, if they're at two points or more.
    """
    matched = [site for site in sites if site.coarsest <= spacing.per_degree and spacing.per_degree in site.grids]
    own = own_matches(spacing, matched)
    among = len(sites) - len(matched) + len(own)
    by_places = defaultdict(set)
    for site in matched:
        by_places[places_of(site)].add(site)

    accepted, found = set(), set()
    for places in sorted(by_places, key=lambda places: (chance(spacing.per_degree, places, given), places)):
        found = found | by_places[places]
        if test(chance(spacing.per_degree, places, given), len(found & own), among):
            accepted = found

    if not has_two_points(spacing, accepted & own):
        accepted &= own
    counts = sorted(Counter(map(places_of, accepted)).items())
    return accepted, -sum(count * log10(chance(spacing.per_degree, places, given)) for places, count in counts)


def coarser_than(usual, spacings):
    return [spacing for spacing in spacings if usual is None or spacing.per_degree < usual.per_degree]


def share_out(spacings, sites, given, test):
    """Maps grids to their strays. The weightiest go first, and the other grids are tested on what's left."""
    needed = {site.coarsest for site in sites}
    candidates = [(each, *strays(each, sites, given, test)) for each in spacings if each.per_degree in needed]
    best, found, _ = max(candidates, key=lambda candidate: candidate[2], default=(None, None, 0))
    if not found:
        return {}

    others = [spacing for spacing in spacings if spacing is not best]
    return {best: found} | share_out(others, sites - found, given, test)


def shares_together(spacings, sites, given):
    """Maps grids to the sites that they account for between them, if that's too many for a coincidence."""
    unaccounted = sum(site.coarsest >= (given or inf) for site in sites)

    def is_beyond_luck(coincidence, found, _among):
        # Each site that they don't account for, and one more, implies so many that match by luck.
        return coincidence * (unaccounted + 1) <= FALSE_SHARE_RATE * found

    shares = share_out(spacings, sites, given, is_beyond_luck)
    if not shares:
        return {}

    points = {spacing: matches(found, spacing) for spacing, found in shares.items()}
    misses = discounted(len(sites) - sum(map(len, shares.values())), points.values())
    exponent = sum(evidence(spacing, fresh_lines(points[spacing]), given) for spacing in shares)
    return shares if exponent + misses * log10(miss_rate(given)) >= MIN_ODDS_EXPONENT else {}


def assign(spacings, sites, usual, fewest_grids=1):
    """Maps each site to `usual`, which may be None, unless it stands out on a coarser grid, alone or with others.

    They only stand out together if at least `fewest_grids` are found.
    """
    given = usual.per_degree if usual else None
    coarser = coarser_than(usual, spacings)
    alone = share_out(coarser, sites, given, is_rare)
    together = shares_together(coarser, sites.difference(*alone.values()), given)
    if len(alone) + len(together) < fewest_grids:
        together = {}

    grids = dict.fromkeys(sites, usual)
    for spacing, found in [*alone.items(), *together.items()]:
        grids |= assign(coarser, found, spacing)
    return grids


def site_grids(spacings, sites, usual):
    """Maps each site to its grid or to None, in a collection whose grid is `usual`."""
    if usual is None:
        # Sites that are together on just one grid are left to the test for the collection's.
        return assign(spacings, sites, None, fewest_grids=2)

    on_grid = set(matches(sites, usual))
    return assign(spacings, on_grid, usual) | assign(spacings, sites - on_grid, None)


def points_on(spacing, grids):
    """Returns the separate points of the sites that were given this grid."""
    return set(matches([site for site, grid in grids.items() if grid is spacing], spacing).values())


def placement(site, spacing):
    return Placement(spacing.grid, Point(*matches([site], spacing)[site])) if spacing else None


def has_most_sites(spacing, grids):
    """Returns whether more than half of the sites were given this grid.

    Sites at one point count once, even if they were typed to different numbers of places.
    """
    twice_its_own, separate = 2 * len(points_on(spacing, grids)), set()
    for site, grid in grids.items():
        if len(separate) >= twice_its_own:
            break
        separate.add(matches([site], spacing).get(site) or placement(site, grid) or site)
    return len(separate) < twice_its_own


def stands_out_together(spacing, grids, usual):
    """Returns whether most sites match this grid, too well for a coincidence on the grid `usual` or on none."""
    points = matches(grids, spacing)
    given = usual.per_degree if usual else None
    if not is_widely_matched(spacing, points, grids, given):
        return False

    misses = discounted(len(grids) - len(points), [points])
    return odds_exponent(spacing, vouching(spacing, points, grids), misses, given) >= MIN_ODDS_EXPONENT


def majorities(spacings, grids, usual):
    """Yields each grid coarser than `usual` that most sites are on, and those sites.

    They may stand apart on it one by one. If their digits are too short for that, they may do so together.
    """
    coarser = coarser_than(usual, spacings)
    for spacing in coarser:
        if has_most_sites(spacing, grids):
            yield spacing, {site for site, grid in grids.items() if grid is spacing}

    for spacing in coarser:
        if stands_out_together(spacing, grids, usual):
            if_chosen = site_grids(spacings, set(grids), spacing)
            if has_most_sites(spacing, if_chosen):
                yield spacing, {site for site, grid in if_chosen.items() if grid is spacing}


def follow_majority(spacings, meanings, supported, usual, exponent):
    """Moves from the grid `usual`, which may be None, to a coarser one while most sites are on it.

    Returns the grid where that ends, its odds' exponent, and each site's grid.
    """
    grids = site_grids(spacings, {site for _, site in meanings}, usual)
    for spacing, most in majorities(spacings, grids, usual):
        # A fine grid explains the sites on a coarser one too, so it can be likeliest with few of its own.
        if usual and spacing in supported:
            return follow_majority(spacings, meanings, supported, spacing, supported[spacing])

        # A line counts once but every miss counts, so the other sites could outweigh any majority.
        alone = weigh(spacings, {(typed, site) for typed, site in meanings if site in most})
        if spacing in alone:
            points = matches(grids, spacing)
            whole = odds_exponent(spacing, points, len(grids) - len(points))
            exponent = whole if whole >= MIN_ODDS_EXPONENT else alone[spacing]
            return follow_majority(spacings, meanings, supported, spacing, exponent)
    return usual, exponent, grids


def settle(spacings, meanings):
    """Returns the collection's verdict or None, and each site's grid."""
    supported = weigh(spacings, meanings)
    likeliest = max(supported, key=supported.get, default=None)
    for start in (likeliest, None):
        usual, exponent, grids = follow_majority(spacings, meanings, supported, start, supported.get(start))
        if usual is None:
            return None, grids

        # The sites that stand apart can't vouch for the collection's grid.
        if len(points_on(usual, grids)) >= 2:
            return Verdict(usual.grid, int(exponent)), grids
    return None, site_grids(spacings, {site for _, site in meanings}, None)


def may_be_own_zeros(even, own):
    """Returns whether a site loses little by its zeros: no grid, or only one that's nearly as fine as it keeps."""
    return even.grids == own.grids or even.coarsest < 2 * own.coarsest


def choose_lengths(spacings, forms):
    """Maps each site's two forms to the one that's weighed. The second has each coordinate at its own length.

    The zeros that even out the first may be a coordinate's own, and then they're evidence. But none are taken so
    if, among the sites of that length, more have zeros that no grid accounts for than have none at all.
    """
    sites = {pair: Site.of(spacings, pair) for pair in {pair for both in forms for pair in both}}
    kept = {(even, own) for even, own in forms if may_be_own_zeros(sites[even], sites[own])}
    unevenness = Counter()
    for even, own in forms:
        if even == own:
            unevenness[max(places_of(even))] -= 1
        elif (even, own) not in kept or sites[even].coarsest == inf:
            unevenness[max(places_of(even))] += 1

    return {
        (even, own): sites[even if (even, own) in kept and unevenness[max(places_of(even))] <= 0 else own]
        for even, own in forms
    }


def forms_of(typed, places):
    latitude, longitude = (digits.shortened(places.meaningful) for digits in typed)
    return (latitude, longitude), (latitude.shortened(places.latitude), longitude.shortened(places.longitude))


def sift(spacings, sites):
    typed = [(Digits.read(site.latitude), Digits.read(site.longitude)) for site in sites]
    forms = [forms_of(pair, site.places) for pair, site in zip(typed, sites)]
    chosen = choose_lengths(spacings, set(forms))
    meaningful = [chosen[each] for each in forms]
    verdict, grids = settle(spacings, set(zip(typed, meaningful)))
    return Proposal(verdict, [placement(site, grids[site]) for site in meaningful])
