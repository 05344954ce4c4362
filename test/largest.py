#!/usr/bin/env python3
"""Pipes ten days of a global half-degree forecast, 21 million rows, through the built program."""
import datetime
import math
import os
import subprocess

PROGRAM = os.environ["PROGRAM"]
START = datetime.datetime(2027, 1, 7)


def layer(phase):
    """Returns the rows for one time, each of which begins with a @ in place of that time."""
    rows = []
    for lat in range(-180, 181):
        for lon in range(720):
            wind = 25 + 20 * math.sin(lon / 17 - phase) * math.cos(lat / 11)
            rows.append(f"@,{lat / 2},{lon / 2},{wind:.1f},{(lon + lat) % 360},{wind / 7:.2f}\n")
    return "".join(rows).encode()


with open("route.csv", "w") as route:
    route.write("lat,lon\n35,140.5\n48.4,-124.8\n")

voyage = "route.csv --depart 2027-01-07T00:00Z"
options = f"--route {voyage} --slowest 10 --fastest 15 --max-bytes 1960 --out message"
packer = subprocess.Popen([PROGRAM, "pack", "/dev/stdin", *options.split()], stdin=subprocess.PIPE)
layers = [layer(phase / 2) for phase in range(3)]
packer.stdin.write(b"time,lat,lon,wind_kt,wind_from,wave_m\n")
for step in range(81):
    time = f"{START + datetime.timedelta(hours=3 * step):%Y-%m-%dT%H:%MZ}"
    packer.stdin.write(layers[step // 27].replace(b"@", time.encode()))
packer.stdin.close()
assert packer.wait() == 0
assert 1950 < os.path.getsize("message") <= 1960

# The crossing takes two weeks, so it's known for ten days and unknown after that.
shown = subprocess.check_output([PROGRAM, *f"show message {voyage} --speed 12".split()], text=True)
lines = shown.splitlines()[2:]
assert len(lines) > 56
for line in lines:
    assert ("unknown" in line) == (line[:17] > "2027-01-17T00:00Z"), line

limits = "--wind-limit 46 --wave-limit 6.6"  # No bound is above these.
compared = subprocess.check_output([PROGRAM, *f"compare message {voyage} --speed 12 {limits}".split()], text=True)
[line] = compared.splitlines()[2:]
assert line.startswith("unknown") and line.endswith("2027-01-17T00:00Z  route.csv"), line
