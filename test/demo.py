#!/usr/bin/env python3
"""Packs README.md's demo with the built program, with limits and without."""
import hashlib
import os
import pathlib
import re
import subprocess
import sys

DEMO = pathlib.Path(__file__).resolve().parent.parent / "demo"


def run(*arguments):
    return subprocess.run([os.environ["PROGRAM"], *arguments], check=True, capture_output=True, text=True)


def pack(options):
    voyage = "--depart 2027-01-07T06:00Z --slowest 11 --fastest 14 --max-bytes 340"
    return run("pack", "forecast.csv", "--route", DEMO / "route.csv", *f"{voyage} {options}".split()).stderr


def storm_boxes(message):
    return sum(int(knots) >= 48 for knots in re.findall(r"(\d+) kt", run("boxes", message).stdout))


with open("forecast.csv", "w") as forecast:
    subprocess.run([sys.executable, DEMO / "make_forecast.py"], stdout=forecast, check=True)

# These are the bytes from before there were limits.
pack("--out plain")
assert hashlib.sha256(pathlib.Path("plain").read_bytes()).hexdigest().startswith("e57b6f419b96c713")

# In that message, a little over 42% of the cells within these limits are false alarms.
summary = pack("--wind-limit 34 --wave-limit 5 --out aimed")
assert int(re.search(r"False alarms: (\d+)%", summary)[1]) <= 42 / 2, summary
assert storm_boxes("aimed") > storm_boxes("plain") / 2
