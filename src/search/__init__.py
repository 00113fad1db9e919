"""Finds the grid behind a collection's digits, and weighs it against coincidence."""
