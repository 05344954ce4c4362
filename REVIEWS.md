# Reviews

## 2027-01-08, at 0bb8097
Two small bugs. No bound was below the forecast, and no message was over its limit.

### What was tried
- README.md's demos, and 6,000 random forecasts, of which about 5,000 packed and the rest were
  refused for their route or byte limit. They had land, holes, gaps, poles, the date line, several
  routes and limits. `boxes` and `show` were checked against the rows by separate navigation,
  `compare` against `show`, and the text against another Base64 tool and after rewrapping.
- Text cut at every byte, with each stray byte, with flipped bits, sent twice and encoded twice. All
  were refused in the right words. 4,000 forged messages with good checksums crashed nothing.
- Odd CSV and times, repeated files and routes, the smallest byte limits, links, piping `pack` into
  `boxes`, and a forecast that's cut, or is replaced or emptied while it's read.
- A global quarter-degree forecast of 43 million rows packs in 5 s, or 11 s with 2,000 waypoints. A
  message of 1 MB takes 29 s to pack, and about 10 s for each track on board.

### Bugs
Both use this `calm.csv`, and a `route.csv` of `lat,lon` and `0.5,0.5`:

    time,lat,lon,wind_kt,wind_from,wave_m
    2027-01-07T00:00Z,0,0,2,270,0.2
    2027-01-07T00:00Z,0,1,2,270,0.2
    2027-01-07T00:00Z,1,0,2,270,0.2
    2027-01-07T00:00Z,1,1,2,270,0.2
    2027-01-07T06:00Z,0,0,2,270,0.2
    2027-01-07T06:00Z,0,1,2,270,0.2
    2027-01-07T06:00Z,1,0,2,270,0.2
    2027-01-07T06:00Z,1,1,2,270,0.2

**1. `show` gives weather for a place that the ship reaches just after the message ends.**

    seacast pack calm.csv --route route.csv --depart 2027-01-07T00:00Z --slowest 0 --fastest 12 \
      --max-bytes 340 --out message
    printf 'time,lat,lon\n2027-01-07T05:00Z,0.5,-0.202\n2027-01-07T07:00Z,0.5,0.198\n' > track.csv
    seacast show message track.csv

The message ends at 06:00, and the ship enters its area at 06:00:36. It's never in the coverage, so
by SPEC.md every line should be unknown, never calm. `compare` agrees, and gives `unknown` for
both maximums. But `show` prints:

    2027-01-07T06:00Z   0.50N    0.00E     W      2 kt      0.2 m

It was only seen in the minute that starts as the message ends. In random runs, `show` also printed
weather over the limits in that minute, for a track that `compare` called `unknown`.

**2. `pack` won't print text on the terminal where the route is typed.** At a terminal:

    seacast pack calm.csv --route /dev/stdin --depart 2027-01-07T00:00Z --slowest 0 --fastest 12 \
      --max-bytes 340 --text --out /dev/stdout

It should print the text, as it does with `--route route.csv`. README.md says that `--out
/dev/stdout` prints it, and printing would overwrite no input. It exits 1 with `--out is one of the
inputs`.

### For the owner to decide
These look deliberate, but in the first three a track is called `clear` with no warning.

1. **`--depart` and `--speed` silently replace a track's own times,** though the help says they're
   "for tracks with no time column". With README.md's first message and limits of 55 kt and 9 m,
   demo/detour.csv is `over`, at 68 kt. Compare it beside demo/route.csv, which needs `--depart
   2027-01-07T06:00Z --speed 14`, and it's `clear`, since it now starts in mid-ocean almost three
   days early. Should such a track keep its times, or be refused?
2. **A missing forecast time near the end hides a storm.** With 60 kt and 9 m at 09:00, and 10 kt and
   1 m at 00:00, 03:00, 06:00 and 12:00, a track is `over`. Leave out 09:00, and it's `clear` at
   10 kt. README.md names this gap, which was settled before `compare` gave verdicts.
3. **A strait off the packed routes can be `clear`, and fewer bytes can make it so.** A track through
   cells that the forecast calls `land`, inside the corridor, was `unknown` at 340 bytes. At 24 it
   was `clear`, with 0.4 m of waves that nobody forecast. Land put into the demo, beside its route,
   is `clear` at 340 bytes. README.md names this gap too.
4. **A finer forecast inside a coarser one makes a useless message, with exit 0.** Adding a
   quarter-degree file for 40N to 42N, 74W to 72W to the demo leaves it "unknown in 100% of the
   cells". Only the summary says so, and a script would send it. Should that be refused?
5. **`--out` refuses a named pipe, or `>(command)`,** with exit 2. Only `/dev/stdout` was seen to pipe.

## 2027-01-08, second review, at 03a6096
One small new bug, in wind direction. The code hasn't changed since the review above, whose bugs and
questions still stand.

### What was tried
- Reach, on 150 random voyages with poles, the date line, legs of up to 10,700 miles and corridors
  of up to 600. With about enough bytes for the summary to say 0.0 kt, all 42,000 places where a
  separately navigated ship could be were covered, and had their own cell's wind.
- Directions against the rows, with ties and overlapping files. The demo with its rows shuffled and
  its longitudes from 0 to 360, which packed to the same bytes, and at each limit from 22 to 399.
- The demo with a blank coast, scattered holes, waves at every other time, and only part of the
  voyage. Fourteen grid steps, ragged rows, repeated options, and tracks cut at each byte.
- Appending text to a mail with `>>`, which kept the mail, and printing to a full disk. `pack` then
  exits 2, and the other commands say that they couldn't write, and exit 101.
- Brazil to China on 50 million rows, hourly and then every three hours. It packs in 8 s, or in 23 s
  with 10,000 bytes and limits, or with 20,000 waypoints. Comparing 101 speeds takes 4 s.

### Bug
**A box's direction can be that of its one weakest row, and opposite to all the others.** With a
`route.csv` of `lat,lon` and `0.5,0.5`, and this `gale.csv`:

    time,lat,lon,wind_kt,wind_from,wave_m
    2027-01-07T00:00Z,0,0,38.1,90,4
    2027-01-07T00:00Z,0,1,40,270,4
    2027-01-07T00:00Z,1,0,40,270,4
    2027-01-07T00:00Z,1,1,40,270,4
    2027-01-07T06:00Z,0,0,40,270,4
    2027-01-07T06:00Z,0,1,40,270,4
    2027-01-07T06:00Z,1,0,40,270,4
    2027-01-07T06:00Z,1,1,40,270,4

run:

    seacast pack gale.csv --route route.csv --depart 2027-01-07T00:00Z --slowest 0 --fastest 12 \
      --max-bytes 340 --out message
    seacast boxes message

It should say `W`. README.md says that a direction "is typical of its box", and seven of the eight
rows, all stronger than the other, blow from the west. It prints:

    2027-01-07T00:00Z  2027-01-07T06:00Z   0.00N   1.00N    0.00E    1.00E     E     40 kt      4.0 m

With 38 for 38.1, or with the odd wind at the last corner, it says `W`. The order of files can turn
the wind too. Give all eight points `38.1,90,4` in `a.csv` and `40,270,4` in `b.csv`. Then `pack
a.csv b.csv` gives `E` and `pack b.csv a.csv` gives `W`, though by NOTES.md the highest counts.

It takes a sharp shift of wind at nearly one speed, and the bounds stay right. In the smooth demo,
packed exactly, one box of 139,046 was over 90° from both its strongest row and most of its rows.

### For the owner to decide
1. **A track that's cut short can be `clear`.** With README.md's first message, 40 kt and 6 m, and
   `--depart 2027-01-07T06:00Z --speed 14`, demo/route.csv is `over`, at 68 kt. Its first 55 bytes,
   which end in the middle of a number, are `clear`, and only the early arrival gives that away.
   README.md says that a track needs no last line break. Should `compare` print where it ends?
2. **An overlapping file silences the warning of a missing time.** One file has 10 kt and 1 m every
   three hours from 00:00 to 12:00, but for 60 kt and 9 m at 03:00. Leave out 03:00, and `pack`
   warns. Pack it beside an older, calm run that has every time, and it doesn't. The ship is told
   `clear` both ways, since the warning isn't sent. Should each file's steps be checked?
3. **A repeated `--depart` or limit silently drops the first,** though `--speed` and `--route` add
   up. `compare` with two departures prints only the second, and `--wind-limit 30 --wind-limit 50`
   calls 40 kt `clear`. Should those be refused?
4. **An evenly spaced grid whose step isn't whole seconds of arc is refused, with a false reason.**
   Latitudes and longitudes of 0, 0.28125 and 0.5625 give "the forecast's rows don't lie on one
   evenly spaced grid". So do steps of 1.40625°, 0.234375°, 0.140625° and 1/32°, written exactly.
   That follows from the rounding in NOTES.md, but README.md asks only for even spacing. Does any
   of the fleet's forecasts have such a grid?
5. **Sea that turns to `land` keeps its earlier waves for that step.** With 10 kt and 0.4 m at every
   corner at 00:00, and 30 kt and `land` at 06:00, a ship on the packed route is `clear` at 0.4 m
   through 06:00, by limits of 34 kt and 4 m. NOTES.md allows it. It matters if ice or drying banks
   are written as `land`. Should those waves be unknown?
