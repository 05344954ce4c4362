#!/usr/bin/env python3
"""Runs pack with its standard output on a pipe, a terminal and a full disk, and with piped input."""
import base64
import os
import subprocess

PROGRAM = os.environ["PROGRAM"]
LIMIT = 30

with open("forecast.csv", "w") as forecast:
    forecast.write("time,lat,lon,wind_kt,wind_from,wave_m\n")
    for point in range(8):
        forecast.write(f"2027-01-07T0{point // 4}:00Z,{point // 2 % 2},{point % 2},20,270,2\n")

with open("route.csv", "w") as route:
    route.write("lat,lon\n0.5,0.5\n")


def command(forecast, out):
    voyage = "--route route.csv --depart 2027-01-07T00:00Z --slowest 10 --fastest 15"
    return [PROGRAM, *f"pack {forecast} {voyage} --max-bytes {LIMIT} --out {out}".split()]


def pack(out, stdout):
    return subprocess.run(command("forecast.csv", out), stdout=stdout, check=True).stdout


def read(name):
    with open(name, "rb") as file:
        return file.read()


# A transmitter that's fed by a pipe gets the message and nothing else.
pack("message", subprocess.DEVNULL)
piped = pack("/dev/stdout", subprocess.PIPE)
assert len(piped) <= LIMIT and piped == read("message"), piped

# Text goes down a pipe too, or to a terminal, which shows each LF as CR LF.
text = pack("/dev/stdout --text", subprocess.PIPE)
assert len(text) <= LIMIT and text == base64.b64encode(piped) + b"\n", text
screen, terminal = os.openpty()
pack("/dev/stdout --text", terminal)
os.close(terminal)
with open(screen, "rb") as shown:
    assert shown.readline() == text.replace(b"\n", b"\r\n")

# Once it has replaced a message, pack doesn't report a failure.
with open("/dev/full", "wb") as full:
    pack("again", full)
assert read("again") == piped

# A pipe has to end with a line break too. These lines are longer than one read of it.
wide = read("forecast.csv").replace(b"\n", b"," + b"x" * 100_000 + b"\r\n")
cut = subprocess.run(command("/dev/stdin", "wide"), input=wide[:-1], stderr=subprocess.PIPE)
assert cut.returncode == 1 and b"/dev/stdin: the last line has no line break" in cut.stderr, cut.stderr
assert not os.path.exists("wide")
subprocess.run(command("/dev/stdin", "wide"), input=wide, check=True)
assert read("wide") == piped
