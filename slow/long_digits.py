#!/usr/bin/env python3
"""Runs the built program on two sites that are padded to half a million places.

    PROGRAM=tmp/main slow/long_digits.py
"""
import os
import subprocess

zeros = "0" * 500_010
table = f"""collection,specimen,latitude,longitude,uncertainty_m
Long,L-1,12.331{zeros},45.117{zeros},
Long,L-2,13.713{zeros},45.889{zeros},
"""
output = subprocess.run([os.environ["PROGRAM"]], input=table.encode(), check=True, stdout=subprocess.PIPE)
assert b"Grid: thousandths of a degree" in output.stdout
