# Notes

## Rules that must always hold
1. The wind and waves that the ship is shown are never lower than the forecast, anywhere in a box.
2. A message is never larger than its byte limit. As text, its padding and line feeds count too.
3. A place or a time that the message or the forecast doesn't cover is shown as unknown, never as
   calm. So is a place that the ship only reaches outside the message's period.
4. A message that was damaged or cut short on the way is refused, and no message crashes the ship's
   half.
5. Every place where the ship could be, on any of its routes, at any hour and at any speed in the
   range, counts as reachable.
6. Detail goes to where the ship could be strictly before anywhere else. Storms are a weight: of two
   like boxes, the stormy one is split first. With limits, false alarms are a weight too, and there
   are never more of them than without limits, at the same byte limit.
7. A message's bytes never change their meaning unless the format's name changes too, so a ship with
   an older program refuses a message that it would misread.
8. No weather that a track passes through is missed, however briefly it's met. `show` has a line for
   it, and if it's over a limit or unknown, `compare` never calls the track clear.
9. Along each route that was packed, at any time and any byte limit, the ship is never shown a wave
   height in a cell where the forecast has none.
10. A forecast file that's cut in the middle of a line is never packed.
11. The message is the same in any order of a forecast's rows, its files or the routes, and if a
    route is repeated.
12. A text message prints just what it would if it were first converted by hand, and any Base64 tool
    turns it into one that a ship's older program can read. But a file that's a whole binary message
    is read as one, even if it could be Base64 too.
13. A track's verdict never depends on the other tracks that it's compared with.

## Other rules
- The speeds are made good along the route. The ship could be anywhere within the corridor of the
  stretch between the slowest and the fastest run, if the fastest could get there from the start.
- A ship that arrives early waits at the last waypoint until the slowest would arrive. With
  `--slowest 0`, that's the end of the forecast.
- For a ship that's under way, the route starts at its last known position, and `--depart` is the
  time of that position.
- A message covers the smallest block of latitude, longitude and time that has every reachable cell
  of the forecast. If several routes are wholly outside the forecast, the refusal names the first.
- A cell that's all land isn't reachable unless a route passes through it, even inside the
  corridor. The waves of a box that's all land are shown as unknown.
- The route passes through any cell that it comes within a second of arc of, so a route along an
  edge passes through the cells on both sides. All of the route counts, even where the ship can't
  get during the message's period.
- A cell on the route that's all land at only some times has unknown waves at just those times.
- Bytes that are left once the reachable cells are exact go to the other cells. A message stops
  short of its limit when every cell is exact.
- A box is judged by the total that it overstates, so a large box of fair weather can be split
  before a small stormy one that's nearly exact. A cell counts for more at a time when few are
  reachable, so the start of a voyage can come before a storm at its end.
- A level too many matters more the higher the wind or the waves are, with no ceiling. Weather
  that a hole makes unknown counts as all of its own danger plus that of 80 knots or 14 m. So hidden
  storms are uncovered before hidden fair weather, but a hole can't take all the bytes.
- A box's direction is where the wind blows from. It's one of 16 compass points, and fits the box's
  reachable cells if it has any. A wind of 0 kt is shown with no direction.
- Forecast times are on the hour, from 1970 on, and may be unevenly spaced.
- The later, shorter step that makes a step suspect may be anywhere in the forecast, even after the
  message's period.
- Where several rows give the same point and time, the highest number counts, and a blank adds
  nothing. So wind and waves can come from different files, if they're on the same grid and times.
  Each file still needs all six columns.
- Files are UTF-8 with strict CSV quoting, even in ignored columns, and a value can't span lines. A
  line break is LF or CR LF, and CR alone isn't one. A file may begin with a byte-order mark, and a
  forecast may have that mark and its CRs twice.
- Wind above 300 knots, waves above 40 m and negative values are refused, since they're likely to be
  codes for missing data. A wind speed needs a direction.
- Positions are rounded to a second of arc. A forecast whose rows fill less than about a hundredth
  of their grid is refused as unevenly spaced.
- A grid whose step doesn't divide 360° isn't joined up, so the strip between its last longitude and
  its first is unknown.
- `boxes` prints hundredths of a degree. On a grid of 1/8° or 1/12°, an edge can be printed 0.3
  miles from the true one, and in that strip the forecast can be a little above the printed bound.
  `show` uses the true edges.
- A box whose west and east edges are the same goes all the way around.
- `show` prints a change in the weather at the first whole minute that the ship is in it. Weather
  that it enters and leaves between two minutes gets a line too, with the earlier minute and the
  place where it's entered. So several lines may have the same time.
- `--wind-limit` and `--wave-limit` are read to about 15 digits, and are compared with the rounded
  bounds. So at a limit of 35 kt, a forecast of 34.1 kt is over, and isn't a false alarm.
- With limits, a false alarm weighs about as much as showing a calm cell as 140 knots. So the edges
  of a storm get detail before its inside, which still gets some.
- If packing for the limits would remove no false alarm, the message is the one without limits.
- A mistake in the message or in any track is reported before tracks are refused for having their
  own times. A `time` column that's blank is such a mistake.
- `compare` follows a track as `show` does, to the nearest second of arc. So a ship that reaches a
  cell's edge just on the minute may meet that cell's weather in the minute before too.
- At `--speed`, waypoints' times are rounded to the nearest minute. So one that's due up to 30
  seconds after the message ends is covered, in `show` and `compare` alike.
- A leg that's too short to take a minute is sailed in an instant, and all of its weather counts.
- The minute that starts as a message's period ends counts as unknown, but a ship that arrives at
  that instant can be clear.
- `pack` won't save over one of its inputs, and leaves an earlier message alone if it fails.
- With `--text`, the size in "--max-bytes is too small" is that of the text.
