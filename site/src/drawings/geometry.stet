// Where the eighteen hexagons go. Angles are in degrees, clockwise from the top.
import math { pi }
import ../rules/chart { Mirror }

pub data Point { x: F64, y: F64 }

pub fn polar(distance: F64, degrees: F64) -> Point {
  radians = degrees * pi / 180.0
  Point { x: distance * radians.sin(), y: -distance * radians.cos() }
}

pub fn Point.text(self) -> Text { "{@x.to_fixed(1)},{@y.to_fixed(1)}" }

// A hexagon with a flat top, around the origin, as the `points` of a polygon.
pub fn hexagon(radius: F64) -> Text {
  List.filled_by(6, corner => polar(radius, 30.0 + 60.0 * F64(corner)).text()).join(" ")
}

pub fn bearing(mirror: Mirror) -> F64 {
  60.0 * F64(mirror.bay - 1) + (if mirror.ring == :side { 30.0 } else { 0.0 })
}

// The middle of a mirror, in an array of hexagons that would just touch at this radius.
pub fn center_of(mirror: Mirror, radius: F64) -> Point {
  distance = match mirror.ring {
    :inner => 3.0.sqrt()
    :corner => 2.0 * 3.0.sqrt()
    :side => 3.0
  }

  polar(distance * radius, bearing(mirror))
}

pub fn moved_to(point: Point) -> Text { "translate({point.text()})" }
