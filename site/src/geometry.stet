// Points, boxes and discs on the sheet, which is 1000 units square and has y pointing down.
import math { pi, tau }

pub const sheet_size = 1000.0

pub data Point { x: F64 = 0.0, y: F64 = 0.0 }
pub Point is vector

pub fn point(x: F64, y: F64) -> Point { Point { x, y } }

// A step of one unit. An angle is in radians, and runs clockwise from the right.
pub fn toward(angle: F64) -> Point { point(angle.cos(), angle.sin()) }

// The same angle, brought into the range from -pi to pi.
pub fn wrapped(angle: F64) -> F64 { (angle + pi).floor_mod(tau) - pi }

pub fn Point.dot(self, other: Point) -> F64 { @x * other.x + @y * other.y }
pub fn Point.length(self) -> F64 { @dot(self).sqrt() }
pub fn Point.distance(self, other: Point) -> F64 { (self - other).length() }
pub fn Point.angle(self) -> F64 { @y.atan2(@x) }

// The claims' own measure of distance. It shares nothing with the code that they judge.
pub spec fn apart(a: Point, b: Point) -> F64 {
  ((a.x - b.x) * (a.x - b.x) + (a.y - b.y) * (a.y - b.y)).sqrt()
}

// A quarter turn clockwise, which is to the right of someone who's heading this way.
pub fn Point.right(self) -> Point { point(-@y, @x) }

pub fn Point.turned(self, angle: F64) -> Point { self * angle.cos() + @right() * angle.sin() }

// The spot that's as far from the other side of the sheet.
pub fn Point.mirrored(self) -> Point { point(sheet_size - @x, @y) }

// A step that's part of the octopus or of an object goes the other way when they're flipped.
pub fn Point.faced(self, is_flipped: Bool) -> Point {
  if is_flipped { point(-@x, @y) } else { self }
}

// The same direction, one unit long. A point at zero has no direction, and stays as it is.
pub fn Point.unit(self) -> Point {
  length = @length()
  if length == 0.0 { self } else { self / length }
}

pub data Area { left: F64, top: F64, right: F64, bottom: F64 }

pub fn Area.around(center: Point, half_width: F64, half_height: F64) -> Area {
  Area {
    left: center.x - half_width,
    top: center.y - half_height,
    right: center.x + half_width,
    bottom: center.y + half_height,
  }
}

// The smallest area that has all the spots.
pub fn Area.enclosing(spots: [Point]) -> Area {
  require not spots.is_empty()

  var area = Area.around(spots[0], 0, 0)
  for spot in spots {
    area = Area {
      left: min(area.left, spot.x),
      top: min(area.top, spot.y),
      right: max(area.right, spot.x),
      bottom: max(area.bottom, spot.y),
    }
  }

  area
}

pub fn Area.center(self) -> Point { point(@left + @right, @top + @bottom) / 2.0 }

pub fn Area.grown(self, by: F64) -> Area {
  Area { left: @left - by, top: @top - by, right: @right + by, bottom: @bottom + by }
}

// They run clockwise from the top left.
pub fn Area.corners(self) -> List<Point> {
  [point(@left, @top), point(@right, @top), point(@right, @bottom), point(@left, @bottom)]
}

pub fn Area.has(self, spot: Point) -> Bool {
  @left <= spot.x <= @right and @top <= spot.y <= @bottom
}

pub fn Area.overlaps(self, other: Area) -> Bool {
  claim every spot: Point {
    if @has(spot) and other.has(spot) { result }
  }

  @left <= other.right and other.left <= @right and @top <= other.bottom and other.top <= @bottom
}

// How far a spot is outside the area, which is 0 if it's inside.
pub fn Area.distance(self, spot: Point) -> F64 {
  point(
    max(0.0, max(@left - spot.x, spot.x - @right)),
    max(0.0, max(@top - spot.y, spot.y - @bottom)),
  ).length()
}

pub data Disc { center: Point, radius: F64 }

pub fn Disc.grown(self, by: F64) -> Disc { Disc { center: @center, radius: @radius + by } }

pub fn Disc.mirrored(self) -> Disc { Disc { center: @center.mirrored(), radius: @radius } }

// The room between two discs, which is negative if they overlap.
pub fn Disc.gap(self, other: Disc) -> F64 {
  @center.distance(other.center) - @radius - other.radius
}

expect Disc { center: point(1, 1), radius: 1 }.gap(Disc { center: point(4, 5), radius: 2 }) == 2.0
expect point(2, 0).turned(pi / 2).distance(point(0, 2)) < 1e-9
expect wrapped(1.5 * pi).is_near(-0.5 * pi, 1e-9)
