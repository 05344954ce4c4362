// Great circles on a spherical Earth, where a minute of arc is a nautical mile.
import math { pi }
import vectors { Vec3, vec3 }
import ./coverage { Position, degree, full_circle }

const arcseconds_per_radian = 180.0 * F64(degree) / pi
const miles_per_radian = 180.0 * 60.0 / pi

// A unit vector from the center of the Earth.
pub type Point = Vec3<F64>

// The angles are in seconds of arc.
pub fn point_at(latitude: F64, longitude: F64) -> Point {
  north = latitude / arcseconds_per_radian
  east = longitude / arcseconds_per_radian
  vec3(north.cos() * east.cos(), north.cos() * east.sin(), north.sin())
}

pub fn point_of(position: Position) -> Point {
  point_at(F64(position.latitude), F64(position.longitude))
}

fn position_of(point: Point) -> Position {
  Position {
    latitude: arcseconds(point.z.atan2(point.x.hypot(point.y))),
    longitude: arcseconds(point.y.atan2(point.x)).floor_mod(full_circle),
  }
}

fn arcseconds(radians: F64) -> Int {
  (radians * arcseconds_per_radian).round().to_int() else panic("an angle is finite")
}

pub fn miles_between(a: Point, b: Point) -> F64 {
  a.cross(b).length().atan2(a.dot(b)) * miles_per_radian
}

// A distance, in the form that's quick to compare with many points.
pub type Radius { cosine: F64 }

pub fn Radius.new(miles: F64) -> Radius {
  Radius { cosine: min(miles / miles_per_radian, pi).cos() }
}

// The shortest way from one waypoint to the next. `forward` is its direction at `middle`, or zero
// if the waypoints are the same.
pub type Leg { middle: Point, forward: Vec3<F64>, pub readonly miles: F64 }

// Returns none for opposite points, which have no one shortest way between them.
pub fn Leg.between(from: Position, to: Position) -> Leg? {
  a = point_of(from)
  b = point_of(to)
  if (a + b).length() < 1e-6 { return none }
  Leg {
    middle: (a + b).normalize_or_zero(),
    forward: if (b - a).length() < 1e-12 { Vec3.zero<F64>() } else { (b - a).normalize_or_zero() },
    miles: miles_between(a, b),
  }
}

pub fn Leg.position_after(self, miles: F64) -> Position {
  angle = (miles - @miles / 2.0) / miles_per_radian
  position_of(@middle.scale(angle.cos()) + @forward.scale(angle.sin()))
}

// Returns the miles from the leg's start to where its circle turns from north to south, or back.
// That may be off either end of the leg, which can't turn anywhere else.
pub fn Leg.miles_to_turn(self) -> F64? {
  if @middle.z == 0.0 { return none }
  @miles / 2.0 + (@forward.z / @middle.z).atan() * miles_per_radian
}

// Returns the stretch of the leg that's within a radius of a point, in miles from its start. If
// the radius is a quarter of the way around the Earth or more, it returns the whole leg.
pub fn Leg.stretch_near(self, point: Point, radius: Radius) -> (F64, F64)? {
  if radius.cosine <= 0.0 { return (0.0, @miles) }
  x = point.dot(@middle)
  y = point.dot(@forward)

  // This is the cosine of the distance from the point to the leg's whole circle, squared.
  closeness = x * x + y * y
  if closeness <= radius.cosine * radius.cosine { return none }
  abeam = @miles / 2.0 + y.atan2(x) * miles_per_radian
  either_side = min(radius.cosine / closeness.sqrt(), 1.0).acos() * miles_per_radian
  first = max(abeam - either_side, 0.0)
  last = min(abeam + either_side, @miles)
  if first <= last { (first, last) } else { none }
}
