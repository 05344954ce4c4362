# Notes

## Open questions about the spec
- **What format are the forecast grids in?** The spec doesn't say. They're read as CSV with a row
  for each grid point and time, which GRIB and NetCDF tools can export. GRIB itself isn't read.
- **What is "the forecast anywhere in a box", between grid points?** It's taken to be anything that
  interpolation could give. So a cell is bounded by the highest of its four corners, at the forecast
  times before and after, and it's unknown if any of those is missing.
- **Is land a hole in the forecast?** Only if it's left blank. A wave height of `land` says that
  there's no sea to bound, so a box on a coast gives the bound of its sea for all of its area. A
  harbor or a strait that the model calls land gets that bound too.
- **Whose direction is it?** The spec gives each box one direction. It's where the wind blows from.

## Rules that must always hold
1. The wind and waves that the ship is shown are never lower than the forecast, anywhere in a box.
2. A message is never larger than its byte limit.
3. A place or a time that the message or the forecast doesn't cover is shown as unknown, never as
   calm.
4. A message that was damaged or cut short on the way is refused, and no message crashes the ship's
   half.
5. Every place where the ship could be, at any hour and at any speed in the range, counts as
   reachable.
6. Detail goes to where the ship could be before anywhere else, and to storms before fair weather.
