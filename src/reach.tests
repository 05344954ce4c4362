import math { pi }
import random
import ./coverage { Position, degree }
import ./sphere { at }

// Ten days of the whole Earth, in cells of 2° and 3 hours, from hour 1000.
const globe = Coverage {
  hours: Axis { start: 1000, step: 3, cells: 80 },
  latitudes: Axis { start: -90 * degree, step: 2 * degree, cells: 90 },
  longitudes: Axis { start: 0, step: 2 * degree, cells: 180 },
}

fn voyage_by(waypoints: [Position], slowest: F64, fastest: F64, corridor: F64) -> Voyage {
  Voyage { route: Route.through(waypoints), departure: 60 * 1000, slowest, fastest, corridor }
}

fn reach_of(voyage: Voyage) -> Reach { find([voyage], globe) }

fn Reach.has(self, hours_out: Int, position: Position) -> Bool {
  cell = @coverage.cell_at(60 * (1000 + hours_out), position) else return false
  @is_reachable[layout.offset_of(@coverage, cell)]
}

test "the reachable stretch moves along the route, and lengthens" {
  reach = reach_of(voyage_by([at(1, -21), at(1, 21)], 10.0, 15.0, 0.0))

  // After 100 hours, the ship has run from 1,000 to 1,500 miles, so it's between 4.3°W and 4°E.
  expect reach.has(100, at(1, each(-4, 0, 3)))
  expect not reach.has(100, each(at(1, -9), at(1, 7), at(5, 0)))
  expect reach.coverage.longitudes == Axis { start: 338 * degree, step: 2 * degree, cells: 22 }
}

test "the coverage ends when the slowest ship arrives, and a faster one waits in port" {
  reach = reach_of(voyage_by([at(1, 1), at(11, 1)], 12.0, 20.0, 0.0))
  expect reach.coverage.hours == Axis { start: 1000, step: 3, cells: 17 }
  expect reach.has(each(30, 40, 50), at(11, 1))
}

test "a ship that may stop could be anywhere behind the fastest" {
  reach = reach_of(voyage_by([at(1, 1), at(11, 1)], 0.0, 20.0, 0.0))
  expect reach.has(240, at(each(1, 5, 11), 1))
}

test "the corridor widens the reach, but no faster than the ship can sail" {
  reach = reach_of(voyage_by([at(1, 1), at(1, 41)], 10.0, 15.0, 300.0))
  expect reach.has(100, at(5, 21))
  expect not reach.has(1, at(5, 1))
}

test "a route that doubles back doesn't make its start reachable meanwhile" {
  reach = reach_of(voyage_by([at(1, 1), at(21, 1), at(1, 1)], 12.0, 12.0, 0.0))
  expect reach.has(each(0, 200), at(1, 1))
  expect not reach.has(100, at(1, 1))
}

test "a voyage that's before, after or beside the forecast has no reach" {
  voyage = voyage_by([at(1, 1), at(11, 1)], 12.0, 20.0, 0.0)
  untimely = Voyage { ..voyage, departure: 60 * each(900, 1241) }
  expect find([untimely], globe) fails OutsideForecast { at: 0 }
  expect find([voyage, untimely, untimely], globe) fails OutsideForecast { at: 1 }
  elsewhere = Axis { start: 100 * degree, step: 2 * degree, cells: 10 }
  expect find([voyage], Coverage { ..globe, longitudes: elsewhere }) fails OutsideForecast { at: 0 }
}

// Returns the hour, latitude and longitude at which each reachable cell starts.
fn Reach.corners(self) -> Set<(Int, Int, Int)> {
  Coverage { hours, latitudes, longitudes } = @coverage
  var corners = Set<(Int, Int, Int)>()
  for offset, is_reachable in @is_reachable {
    if not is_reachable { continue }
    corners.add(
      (
        hours.edge(offset / longitudes.cells / latitudes.cells),
        latitudes.edge(offset / longitudes.cells % latitudes.cells),
        longitudes.edge(offset % longitudes.cells) % full_circle,
      )
    )
  }

  corners
}

test "two voyages reach just the cells that either does, in any order" (seed: u32) {
  var rng = random.new(seed), voyages = List<Voyage>()
  for _ in 0..2 {
    (north, east) = (rng.below(120) - 60, rng.below(360))
    end = at(north + rng.below(20) - 10, east + rng.below(20) - 10)
    voyages.push(voyage_by([at(north, east), end], 12.0, 20.0, 60.0))
  }

  both = find(voyages, globe)
  expect both.corners() == reach_of(voyages[0]).corners().union(reach_of(voyages[1]).corners())
  expect find([voyages[1], voyages[0], voyages[1]], globe) == both
}

test "voyages on each side of the forecast's seam are covered the short way around" {
  voyages = [-9, 9].map(east => voyage_by([at(1, east), at(3, east)], 12.0, 20.0, 0.0))
  expect find(voyages, globe).coverage.longitudes
    == Axis { start: 350 * degree, step: 2 * degree, cells: 10 }
}

test "a ship that sails at changing speeds, and strays, is always in a reachable cell" (
  seed: u32,
  waypoints: [Position; 3],
  corridor: u8,
) {
  if [0, 1].any(i => Leg.between(waypoints[i], waypoints[i + 1]) is none) { return }
  voyage = voyage_by(waypoints, 20.0, 60.0, F64(corridor))
  reach = reach_of(voyage)
  var rng = random.new(seed), run = 0.0
  for hour in 0..=240 {
    [_, first, second] = voyage.route.legs else panic("there's a leg to each waypoint")
    if run > first.miles + second.miles { break }
    on_route = if run < first.miles {
      first.position_after(run)
    } else {
      second.position_after(run - first.miles)
    }

    expect reach.has(hour, on_route)

    // It strays north or south, by no more than the time that it has to spare.
    spare = min(60.0 * F64(hour) - run, F64(corridor))
    north = ((2.0 * rng.float() - 1.0) * spare * 60.0).to_int() else panic("it's finite")
    latitude = (on_route.latitude + north).clamp(-90 * degree, 90 * degree)
    expect reach.has(hour, Position { ..on_route, latitude })
    run += 20.0 + 40.0 * rng.float()
  }
}

test "a leg reaches the same cells when it's cut into many" {
  whole = reach_of(voyage_by([at(0, 0), at(0, 40)], 10.0, 15.0, 200.0))
  pieces = reach_of(voyage_by(List.filled_by(41, east => at(0, east)), 10.0, 15.0, 200.0))
  expect pieces == whole
}

// A place in radians. The tests below navigate by the textbook's formulas, and not by sphere.stet.
type Fix { north: F64, east: F64 }

const radians_per_mile = pi / (180.0 * 60.0)
const radians_per_second = pi / (180.0 * 3600.0)

fn Fix.of(position: Position) -> Fix {
  Fix {
    north: F64(position.latitude) * radians_per_second,
    east: F64(position.longitude) * radians_per_second,
  }
}

fn Fix.position(self) -> Position {
  [north, east] = [@north, @east].map(
    angle => (angle / radians_per_second).round().to_int() else panic("it's finite")
  ) else panic("there are two")
  Position { latitude: north, longitude: east.floor_mod(full_circle) }
}

fn Fix.miles_to(self, other: Fix) -> F64 {
  haversine = ((other.north - @north) / 2.0).sin().powi(2)
    + @north.cos() * other.north.cos() * ((other.east - @east) / 2.0).sin().powi(2)
  2.0 * haversine.sqrt().asin() / radians_per_mile
}

fn Fix.course_to(self, other: Fix) -> F64 {
  apart = other.east - @east
  (apart.sin() * other.north.cos()).atan2(
    @north.cos() * other.north.sin() - @north.sin() * other.north.cos() * apart.cos()
  )
}

fn Fix.after(self, course: F64, miles: F64) -> Fix {
  arc = miles * radians_per_mile
  north =
    (@north.sin() * arc.cos() + @north.cos() * arc.sin() * course.cos()).clamp(-1.0, 1.0).asin()
  apart = (course.sin() * arc.sin() * @north.cos()).atan2(arc.cos() - @north.sin() * north.sin())
  Fix { north, east: @east + apart }
}

// Returns where a ship is after running some miles. At the last waypoint, it waits.
fn fix_after(waypoints: [Fix], miles: F64) -> Fix {
  var left = miles
  for at in 1..waypoints.size {
    (from, to) = (waypoints[at - 1], waypoints[at])
    if left < from.miles_to(to) { return from.after(from.course_to(to), left) }
    left -= from.miles_to(to)
  }

  waypoints[waypoints.size - 1]
}

// Picks either end of a range as often as a number between them, since mistakes show at the ends.
fn pick(edit rng: random.Rng, low: F64, high: F64) -> F64 {
  low + (high - low) * ([0.0, 1.0].get(rng.below(3)) else rng.float())
}

test "on any grid, a ship is in a reachable cell at every minute, speed and side of the route" (
  seed: u32,
) {
  var rng = random.new(seed)
  (step, south, cells) = [
    (degree / 4, -3, 24),
    (degree, 50, 20),
    (degree, -75, 20),
    (10 * degree, -80, 16),
  ][rng.below(4)]
  forecast = Coverage {
    hours: Axis { start: 1000, step: [1, 3, 6][rng.below(3)], cells: 24 },
    latitudes: Axis { start: south * degree, step, cells },
    longitudes: Axis { start: [0, 170, 357][rng.below(3)] * degree, step, cells: 36 },
  }

  var waypoints = List<Position>()
  for _ in 0..1 + rng.below(4) {
    latitude = forecast.latitudes.start + rng.below(cells * step)
    east = forecast.longitudes.start + rng.below(min(40 * step, 40 * degree)) - 2 * step
    waypoints.push(Position { latitude, longitude: east.floor_mod(full_circle) })
  }

  slowest = pick(edit rng, 0.0, 12.0)
  fastest = pick(edit rng, max(slowest, 1.0), 30.0)
  corridor = pick(edit rng, 0.0, 120.0)
  departure = 60 * 995 + rng.below(600)
  voyage = Voyage { route: Route.through(waypoints), departure, slowest, fastest, corridor }
  reach: Reach? = find([voyage], forecast) catch _ { none }

  fixes = waypoints.map(waypoint => Fix.of(waypoint))
  length = List.filled_by(fixes.size - 1, at => fixes[at].miles_to(fixes[at + 1])).sum()
  for _ in 0..300 {
    minutes = rng.below([120, 60 * 24 * forecast.hours.step][rng.below(2)])
    hours = F64(minutes) / 60.0
    if slowest * hours > length { continue }  // Even the slowest ship has arrived.
    on_route = fix_after(fixes, hours * pick(edit rng, slowest, fastest))
    fix = on_route.after(2.0 * pi * rng.float(), pick(edit rng, 0.0, corridor))
    if fixes[0].miles_to(fix) > fastest * hours + 0.001 { continue }
    if forecast.cell_at(departure + minutes, fix.position()) is none { continue }
    expect reach is some(found)
      and found.coverage.cell_at(departure + minutes, fix.position()) is some(cell)
      and found.is_reachable[layout.offset_of(found.coverage, cell)]
  }
}
