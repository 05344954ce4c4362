// A place in whole degrees north and east.
pub fn at(latitude: Int, longitude: Int) -> Position {
  Position { latitude: latitude * degree, longitude: (longitude * degree).floor_mod(full_circle) }
}

fn leg(from: Position, to: Position) -> Leg { Leg.between(from, to) else panic("they're opposite") }

fn is_about(a: F64, b: F64) -> Bool { (a - b).abs() < 0.01 }

test "a leg takes the short way, over the date line or the pole" {
  across = leg(at(0, 170), at(0, -170))
  expect is_about(across.miles, 1200.0)
  expect across.position_after(660.0) == at(0, -179)
  polar = leg(at(80, 0), at(80, 180))
  expect is_about(polar.miles, 1200.0)
  expect polar.position_after(900.0) == at(85, 180)
}

test "a leg between two places at one latitude bends toward the pole" {
  bent = leg(at(45, 0), at(45, 90))
  expect is_about(bent.miles, 3600.0)
  expect bent.position_after(1800.0) == Position { latitude: 197_048, longitude: 45 * degree }
}

test "a leg may have no length, but can't join opposite points" {
  still = leg(at(10, 20), at(10, 20))
  expect still.position_after(0.0) == at(10, 20)
  expect still.stretch_near(point_of(at(11, 20)), Radius(61.0)) == (0.0, 0.0)
  expect still.stretch_near(point_of(each(at(11, 20), at(-10, -160))), Radius(59.0)) is none
  expect Leg.between(at(10, 20), at(-10, -160)) is none
}

test "the stretch near a point is just the part that's within the radius" (
  ends: [Position; 2],
  target: Position,
  miles: u16,
) {
  way = Leg.between(ends[0], ends[1]) else return
  radius = F64(miles % 5000)
  stretch = way.stretch_near(point_of(target), Radius(radius))
  for step in 0..=20 {
    along = way.miles * F64(step) / 20.0
    distance = miles_between(point_of(way.position_after(along)), point_of(target))
    is_in_stretch = stretch is some((first, last)) and first - 1e-6 <= along <= last + 1e-6

    // A position is rounded to a second of arc, which is 0.017 miles.
    if (distance - radius).abs() > 0.02 { expect is_in_stretch == (distance < radius) }
  }
}
