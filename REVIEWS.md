# Reviews

## 2027-01-08, at 0bb8097
Two small bugs. No bound was below the forecast, and no message was over its limit.

### What was tried
- README.md's demos, and 6,000 random forecasts, of which about 5,000 packed and the rest were
  refused for their route or byte limit. They had land, holes, gaps, poles, the date line, several
  routes and limits. `boxes` and `show` were checked against the rows by separate navigation,
  `compare` against `show`, and the text against another Base64 tool and after rewrapping.
- Text cut at every byte, with each stray byte, with flipped bits, sent twice and encoded twice. All
  were refused in the right words. 4,000 forged messages with good checksums crashed nothing.
- Odd CSV and times, repeated files and routes, the smallest byte limits, links, piping `pack` into
  `boxes`, and a forecast that's cut, or is replaced or emptied while it's read.
- A global quarter-degree forecast of 43 million rows packs in 5 s, or 11 s with 2,000 waypoints. A
  message of 1 MB takes 29 s to pack, and about 10 s for each track on board.

### Bugs
Both use this `calm.csv`, and a `route.csv` of `lat,lon` and `0.5,0.5`:

    time,lat,lon,wind_kt,wind_from,wave_m
    2027-01-07T00:00Z,0,0,2,270,0.2
    2027-01-07T00:00Z,0,1,2,270,0.2
    2027-01-07T00:00Z,1,0,2,270,0.2
    2027-01-07T00:00Z,1,1,2,270,0.2
    2027-01-07T06:00Z,0,0,2,270,0.2
    2027-01-07T06:00Z,0,1,2,270,0.2
    2027-01-07T06:00Z,1,0,2,270,0.2
    2027-01-07T06:00Z,1,1,2,270,0.2

**1. `show` gives weather for a place that the ship reaches just after the message ends.**

    seacast pack calm.csv --route route.csv --depart 2027-01-07T00:00Z --slowest 0 --fastest 12 \
      --max-bytes 340 --out message
    printf 'time,lat,lon\n2027-01-07T05:00Z,0.5,-0.202\n2027-01-07T07:00Z,0.5,0.198\n' > track.csv
    seacast show message track.csv

The message ends at 06:00, and the ship enters its area at 06:00:36. It's never in the coverage, so
by SPEC.md every line should be unknown, never calm. `compare` agrees, and gives `unknown` for
both maximums. But `show` prints:

    2027-01-07T06:00Z   0.50N    0.00E     W      2 kt      0.2 m

It was only seen in the minute that starts as the message ends. In random runs, `show` also printed
weather over the limits in that minute, for a track that `compare` called `unknown`.

**2. `pack` won't print text on the terminal where the route is typed.** At a terminal:

    seacast pack calm.csv --route /dev/stdin --depart 2027-01-07T00:00Z --slowest 0 --fastest 12 \
      --max-bytes 340 --text --out /dev/stdout

It should print the text, as it does with `--route route.csv`. README.md says that `--out
/dev/stdout` prints it, and printing would overwrite no input. It exits 1 with `--out is one of the
inputs`.

### For the owner to decide
These look deliberate, but in the first three a track is called `clear` with no warning.

1. **`--depart` and `--speed` silently replace a track's own times,** though the help says they're
   "for tracks with no time column". With README.md's first message and limits of 55 kt and 9 m,
   demo/detour.csv is `over`, at 68 kt. Compare it beside demo/route.csv, which needs `--depart
   2027-01-07T06:00Z --speed 14`, and it's `clear`, since it now starts in mid-ocean almost three
   days early. Should such a track keep its times, or be refused?
2. **A missing forecast time near the end hides a storm.** With 60 kt and 9 m at 09:00, and 10 kt and
   1 m at 00:00, 03:00, 06:00 and 12:00, a track is `over`. Leave out 09:00, and it's `clear` at
   10 kt. README.md names this gap, which was settled before `compare` gave verdicts.
3. **A strait off the packed routes can be `clear`, and fewer bytes can make it so.** A track through
   cells that the forecast calls `land`, inside the corridor, was `unknown` at 340 bytes. At 24 it
   was `clear`, with 0.4 m of waves that nobody forecast. Land put into the demo, beside its route,
   is `clear` at 340 bytes. README.md names this gap too.
4. **A finer forecast inside a coarser one makes a useless message, with exit 0.** Adding a
   quarter-degree file for 40N to 42N, 74W to 72W to the demo leaves it "unknown in 100% of the
   cells". Only the summary says so, and a script would send it. Should that be refused?
5. **`--out` refuses a named pipe, or `>(command)`,** with exit 2. Only `/dev/stdout` was seen to pipe.
