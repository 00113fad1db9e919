"""Finds the grid behind a collection's digits, and weighs it against coincidence.

Each module uses only those above it.

    chances.py     how likely a match is by coincidence, and the odds that matches give
    sites.py       a site's digits, and the grids that it matches
    forms.py       the length at which each record is weighed
    strays.py      each site's grid, given the collection's
    support.py     the test that a collection's grid has to pass
    collection.py  the choice among the grids that pass
"""
