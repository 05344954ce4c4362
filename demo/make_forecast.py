"""Prints a made-up forecast, in which lows cross the northern oceans from west to east.

usage: python3 make_forecast.py [STEP DAYS SOUTH NORTH WEST EAST]

With no arguments, it's ten days of the North Atlantic, every half degree and every three hours.
"""
import datetime
import math
import sys

START = datetime.datetime(2027, 1, 7)

# Each low's hour of full strength, its latitude and longitude then, its top wind in knots, and its
# radius in degrees. They repeat every 120 degrees of longitude.
LOWS = [(20, 52, -30, 38, 5.0), (95, 47, -44, 52, 4.0), (170, 51, -27, 44, 6.0), (230, 43, -55, 35, 4.5)]


def weather(hour, lat, lon):
    """Returns the wind in knots, the direction that it blows from, and the waves in meters."""
    east = 13 * math.sin(math.radians((abs(lat) - 30) * 6)) + 3 * math.sin(lon / 5 - hour / 13)
    north = 4 * math.sin(lon / 7 + lat / 4 - hour / 17)
    swell = 1.2
    for peak_hour, peak_lat, peak_lon, top_wind, radius in LOWS:
        age = hour - peak_hour
        strength = top_wind * math.exp(-((age / 55) ** 2))
        x = ((lon - peak_lon - 0.42 * age + 60) % 120 - 60) * math.cos(math.radians(lat)) / radius
        y = (lat - peak_lat - 0.08 * age) / radius
        spin = strength * math.exp((1 - x * x - y * y) / 2)
        east -= spin * y
        north += spin * x
        swell += strength / 18 * math.exp(-((x + 0.6) ** 2 + (y + 0.6) ** 2) / 5)
    wind = math.hypot(east, north)
    return wind, math.degrees(math.atan2(-east, -north)) % 360, math.hypot(swell, wind * wind / 380)


def write(out, step=0.5, days=10, south=30, north=62, west=-78, east=0):
    lats = [south + i * step for i in range(round((north - south) / step) + 1)]
    lons = [west + i * step for i in range(round((east - west) / step) + 1)]
    out.write("time,lat,lon,wind_kt,wind_from,wave_m\n")
    for hour in range(0, int(days * 24) + 1, 3):
        time = f"{START + datetime.timedelta(hours=hour):%Y-%m-%dT%H:%MZ}"
        for lat in lats:
            for lon in lons:
                wind, direction, waves = weather(hour, lat, lon)
                out.write(f"{time},{lat:g},{lon:g},{wind:.1f},{direction:.0f},{waves:.2f}\n")


if __name__ == "__main__":
    write(sys.stdout, *map(float, sys.argv[1:]))
