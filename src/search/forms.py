"""Chooses the form in which each record is weighed. padding.stet says what its three forms are.

A record is weighed in its meaningful form if the zeros that even it out are evidence, and otherwise
in its own. The padded forms are only tried if no grid passes the test without them.
"""
from collections import Counter
from typing import NamedTuple

from .chances import NO_GRID
from .sites import Digits, Form, Site


class Weighed(NamedTuple):
    """A record's padded form, and the site that it's weighed as."""

    padded: Form
    site: Site


def weigh_records(all_grids, records):
    """Returns a Weighed for each of the records that sieve.stet describes."""
    padded = [Form(Digits.read(record.padded_latitude), Digits.read(record.padded_longitude)) for record in records]
    choices = [meaningful_and_own(form, record.places) for form, record in zip(padded, records)]
    chosen = choose_forms(all_grids, set(choices))
    return [Weighed(form, chosen[choice]) for form, choice in zip(padded, choices)]


def meaningful_and_own(padded, places):
    meaningful = padded.shortened(places.meaningful, places.meaningful)
    return meaningful, meaningful.shortened(places.latitude, places.longitude)


def choose_forms(all_grids, choices):
    """Maps each pair of a meaningful form and an own form to the site of the one that's weighed.

    The zeros that even out the first may be a coordinate's own, and then they're evidence. But none are taken so
    if, among the sites of that length, more have zeros that no grid accounts for than have none at all.
    """
    sites = {form: Site.of(all_grids, form) for form in {form for choice in choices for form in choice}}
    may_keep_zeros, unevenness = set(), Counter()
    for meaningful, own in choices:
        length = max(meaningful.places)
        if meaningful == own:
            unevenness[length] -= 1
        elif loses_little(sites[meaningful], sites[own]):
            may_keep_zeros.add((meaningful, own))
            unevenness[length] += sites[meaningful].coarsest == NO_GRID
        else:
            unevenness[length] += 1

    kept = {(meaningful, own) for meaningful, own in may_keep_zeros if unevenness[max(meaningful.places)] <= 0}
    return {(meaningful, own): sites[meaningful if (meaningful, own) in kept else own] for meaningful, own in choices}


def loses_little(meaningful, own):
    """Returns whether a site's zeros cost it no grid, or only one that's nearly as fine as it keeps."""
    return meaningful.grids == own.grids or meaningful.coarsest < 2 * own.coarsest


def padded_sites(all_grids, all_weighed):
    """Returns the sites of the records' padded forms, or None if they're the sites that were weighed."""
    if all(weighed.padded == weighed.site.form for weighed in all_weighed):
        return None
    return {Site.of(all_grids, weighed.padded) for weighed in all_weighed}
