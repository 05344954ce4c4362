#!/usr/bin/env python3
"""Runs pack with its standard output on a pipe and on a full disk."""
import os
import subprocess

PROGRAM = os.environ["PROGRAM"]
LIMIT = 30

with open("forecast.csv", "w") as forecast:
    forecast.write("time,lat,lon,wind_kt,wind_from,wave_m\n")
    for point in range(8):
        forecast.write(f"2027-01-07T0{point // 4}:00Z,{point // 2 % 2},{point % 2},20,270,2\n")

with open("route.csv", "w") as route:
    route.write("lat,lon\n0.5,0.5\n")


def pack(out, stdout):
    voyage = "--route route.csv --depart 2027-01-07T00:00Z --slowest 10 --fastest 15"
    arguments = f"pack forecast.csv {voyage} --max-bytes {LIMIT} --out {out}"
    return subprocess.run([PROGRAM, *arguments.split()], stdout=stdout, check=True).stdout


def read(name):
    with open(name, "rb") as file:
        return file.read()


# A transmitter that's fed by a pipe gets the message and nothing else.
pack("message", subprocess.DEVNULL)
piped = pack("/dev/stdout", subprocess.PIPE)
assert len(piped) <= LIMIT and piped == read("message"), piped

# Once it has replaced a message, pack doesn't report a failure.
with open("/dev/full", "wb") as full:
    pack("again", full)
assert read("again") == piped
