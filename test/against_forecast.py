#!/usr/bin/env python3
"""Packs a forecast with the built program, and compares all that the ship is shown with the
forecast's own numbers. The forecast goes around the Earth, and has holes and an island."""
import datetime
import itertools
import math
import os
import random
import subprocess
from fractions import Fraction

START = datetime.datetime(2027, 1, 7)
HOURS = [0, 1, 2, 3, 6, 9, 12, 18, 24, 30, 36, 48, 54]  # 36 to 48 is too long a gap.
LATS = range(30, 51)
rng = random.Random(1)


def run(arguments):
    command = [os.environ["PROGRAM"], *arguments.split()]
    return subprocess.run(command, check=True, stdout=subprocess.PIPE, text=True).stdout


def time_text(hour):
    return f"{START + datetime.timedelta(hours=hour):%Y-%m-%dT%H:%MZ}"


def hour_of(text):
    return (datetime.datetime.strptime(text, "%Y-%m-%dT%H:%MZ") - START).total_seconds() / 3600


def angle_of(text):
    return Fraction(text[:-1]) * (-1 if text[-1] in "SW" else 1)


def bounds_of(line):
    """Returns the wind and the waves at the end of a line, with None for unknown."""
    words = [word for word in line.split() if word not in ("kt", "m")]
    return [None if word == "unknown" else Fraction(word) for word in words[-2:]]


def make_forecast():
    forecast = {}
    for hour, lat, lon in itertools.product(HOURS, LATS, range(-180, 180)):
        storm = math.exp(-((lat - 41) ** 2 + (lon % 360 - 174 - hour / 5) ** 2) / 12)
        wind = "" if rng.random() < 0.002 else f"{8 + 50 * storm + 3 * rng.random():.3f}"
        waves = "NaN" if rng.random() < 0.002 else f"{1 + 9 * storm + rng.random():.3f}"
        forecast[hour, lat, lon] = (wind, "land" if 38 <= lat <= 39 and lon >= 177 else waves)

    rows = [f"{time_text(h)},{lat},{lon},{w},250,{s}\n" for (h, lat, lon), (w, s) in forecast.items()]
    rng.shuffle(rows)
    with open("forecast.csv", "w") as out:
        out.writelines(["time,lat,lon,wind_kt,wind_from,wave_m\n", *rows])
    return forecast


def check(bounds, hours, lats, lons, line):
    """Checks bounds against every grid point that bears on these ranges of time and place."""
    first = max(hour for hour in HOURS if hour <= hours[0])
    last = min(hour for hour in HOURS if hour >= hours[1])
    if first <= 36 and last >= 48:
        assert bounds == [None, None], line

    for hour in (hour for hour in HOURS if first <= hour <= last):
        for lat in range(math.floor(lats[0]), math.ceil(lats[1]) + 1):
            for lon in range(math.floor(lons[0]), math.ceil(lons[1]) + 1):
                for bound, actual in zip(bounds, FORECAST[hour, lat, (lon + 180) % 360 - 180]):
                    if bound is not None and actual != "land":
                        assert actual not in ("", "NaN") and bound >= Fraction(actual), line


def check_boxes():
    for line in run("boxes message").splitlines()[2:]:
        start, end, *angles = line.split()[:6]
        south, north, west, east = map(angle_of, angles)
        check(bounds_of(line), (hour_of(start), hour_of(end)), (south, north), (west % 360, east % 360), line)


def check_track():
    """Follows a track that jumps about in and around the coverage. Returns how often the wind was known."""
    with open("track.csv", "w") as out:
        out.write("time,lat,lon\n")
        for hour in range(-3, 60):
            out.write(f"{time_text(hour)},{rng.randint(3700, 4500) / 100},{rng.randint(16800, 19200) / 100}\n")

    covers, _, *lines = run("show message track.csv --every 1").splitlines()
    assert covers == "Covers 2027-01-07T00:00Z to 2027-01-09T06:00Z, 38.00N to 44.00N, 169.00E east to 169.00W.", covers
    known, last_hour = 0, None
    for line in lines:
        time, lat, lon = line.split()[:3]
        hour, lat, lon = hour_of(time), angle_of(lat), angle_of(lon) % 360
        if not (0 <= hour <= 54 and 38 <= lat <= 44 and 169 <= lon <= 191):
            assert bounds_of(line) == [None, None], line
        elif hour.is_integer():  # These are waypoints or cells' edges, so rounding can't put them in another cell.
            check(bounds_of(line), (hour, hour), (lat, lat), (lon, lon), line)
            known += bounds_of(line)[0] is not None and hour != last_hour
        last_hour = hour
    return known


FORECAST = make_forecast()
with open("route.csv", "w") as route:
    route.write("lat,lon\n40,172\n41,-172\n")

for limit in [25, 60, 340, 1960, 50_000]:
    run(f"pack forecast.csv --route route.csv --depart {time_text(0)} --slowest 10 --fastest 20"
        f" --corridor 120 --max-bytes {limit} --out message")
    assert os.path.getsize("message") <= limit
    check_boxes()
    known = sum(check_track() for _ in range(5))

    # Calling everything unknown would pass the checks above.
    assert limit < 1960 or known > 75, (limit, known)
