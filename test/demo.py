#!/usr/bin/env python3
"""Runs README.md's demos with the built program, as text, and with limits and without."""
import base64
import hashlib
import os
import pathlib
import re
import shutil
import subprocess
import sys
import textwrap

PROJECT = pathlib.Path(__file__).resolve().parent.parent


def run(*arguments):
    return subprocess.run([os.environ["PROGRAM"], *arguments], check=True, capture_output=True, text=True)


def pack(options, slowest=11, fastest=14, max_bytes=340):
    voyage = f"--depart 2027-01-07T06:00Z --slowest {slowest} --fastest {fastest} --max-bytes {max_bytes}"
    return run("pack", "forecast.csv", "--route", "demo/route.csv", *f"{voyage} {options}".split()).stderr


def storm_boxes(message):
    return sum(int(knots) >= 48 for knots in re.findall(r"(\d+) kt", run("boxes", message).stdout))


shutil.copytree(PROJECT / "demo", "demo")
with open("forecast.csv", "w") as forecast:
    subprocess.run([sys.executable, "demo/make_forecast.py"], stdout=forecast, check=True)

# These bytes only change if the rules for packing without limits do.
pack("--out plain")
assert hashlib.sha256(pathlib.Path("plain").read_bytes()).hexdigest().startswith("2fa6bdf8e45d24c6")

# In that message, a little over 42% of the cells within these limits are false alarms.
summary = pack("--wind-limit 34 --wave-limit 5 --out aimed")
assert int(re.search(r"False alarms: (\d+)%", summary)[1]) <= 42 / 2, summary
assert storm_boxes("aimed") > storm_boxes("plain") / 2

limits = "--wind-limit 40 --wave-limit 6"
pack(f"--route demo/south.csv {limits} --out both", slowest=14, fastest=16)
speeds = "--depart 2027-01-07T06:00Z --speed 14 --speed 15.6"
table = run(*f"compare both demo/route.csv demo/south.csv {limits} {speeds}".split()).stdout
assert [line.split()[0] for line in table.splitlines()[2:]] == ["over", "over", "unknown", "clear"], table

# The text is what README.md shows, and it's read just as if another tool had converted it.
assert pack("--text --out mail.txt").startswith("Packed 106 boxes into 338 bytes.")
text = pathlib.Path("mail.txt").read_text()
assert textwrap.indent(text, "    ") in (PROJECT / "README.md").read_text()
pathlib.Path("converted").write_bytes(base64.b64decode(text))
track = "demo/route.csv --depart 2027-01-07T06:00Z --speed 12.5".split()
assert run("show", "mail.txt", *track).stdout == run("show", "converted", *track).stdout

# The text that the plain message needs has room for 342 bytes.
pack("--text --out longer.txt", max_bytes=464)
pack("--out longer", max_bytes=342)
assert base64.b64decode(pathlib.Path("longer.txt").read_text()) == pathlib.Path("longer").read_bytes()
