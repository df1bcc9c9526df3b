// A place in the picture, or a step from one place to another. The y axis points down.
pub data Point { x: F64 = 0.0, y: F64 = 0.0 }
pub Point is vector

pub fn point(x: F64, y: F64) -> Point { Point { x, y } }
pub fn at_angle(radians: F64) -> Point { point(radians.cos(), radians.sin()) }

pub fn Point.dot(self, other: Point) -> F64 { @x * other.x + @y * other.y }
pub fn Point.length(self) -> F64 { @dot(self).sqrt() }
pub fn Point.distance_to(self, other: Point) -> F64 { (other - self).length() }
pub fn Point.mix(self, other: Point, share: F64) -> Point { self + (other - self) * share }

// A quarter turn, which takes "down" to "right".
pub fn Point.across(self) -> Point { point(@y, -@x) }

// A step of length 1 toward the other point, or no step if they're the same.
pub fn Point.direction_to(self, other: Point) -> Point {
  distance = @distance_to(other)
  if distance > 0.0 { (other - self) / distance } else { Point {} }
}

// How far a place is from the nearest of some others.
pub fn distance_from(others: [Point], place: Point) -> F64 {
  var least = F64.infinity()
  for other in others { least = min(least, other.distance_to(place)) }
  least
}

pub fn mix(from: F64, to: F64, share: F64) -> F64 { from + (to - from) * share }

// Rises smoothly from 0 to 1 as the value goes from `from` to `to`, which may be in either order.
pub fn ramp(value: F64, from: F64, to: F64) -> F64 {
  share = ((value - from) / (to - from)).clamp(0.0, 1.0)
  share * share * (3.0 - 2.0 * share)
}

// A point on a cubic Bézier curve.
pub fn bezier(from: Point, leaving: Point, arriving: Point, to: Point, share: F64) -> Point {
  middle = leaving.mix(arriving, share)
  first = from.mix(leaving, share).mix(middle, share)
  first.mix(middle.mix(arriving.mix(to, share), share), share)
}

pub data Area { left: F64, top: F64, right: F64, bottom: F64 }

pub fn Area.has(self, place: Point) -> Bool {
  @left <= place.x <= @right and @top <= place.y <= @bottom
}

pub fn Area.overlaps(self, other: Area) -> Bool {
  @left < other.right and other.left < @right and @top < other.bottom and other.top < @bottom
}

// The nearest point that's in the area. Even a coordinate that isn't a number ends up inside.
pub fn Area.nearest(self, place: Point) -> Point {
  claim if @left <= @right and @top <= @bottom { @has(result) }
  claim if @has(place) { result == place }

  Point {
    x: place.x.max_ignoring_nan(@left).min_ignoring_nan(@right),
    y: place.y.max_ignoring_nan(@top).min_ignoring_nan(@bottom),
  }
}

// The square of points that differ from this one by at most `reach` along each axis.
pub fn Point.surroundings(self, reach: F64) -> Area {
  Area { left: @x - reach, top: @y - reach, right: @x + reach, bottom: @y + reach }
}
