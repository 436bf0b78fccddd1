// The shape of a basin, seen from the side and cut through the middle. Lengths are in centimeters,
// and y points up. The physics, the rules and the picture all use this one outline.
import json { Json }
import vectors { Vec2, vec2 }

pub type Point = Vec2<F64>

// A basin's width across the outside of its rim.
pub type Width = Int where 24 <= it <= 68

// Every solid thing is a line of this thickness, with round ends.
pub const thickness = 1.6

// Two basins are the same way up if their mouths point less than 45 degrees apart.
const same_way_cosine = 0.7071

// `center` is the center of mass, and `angle` is in radians counterclockwise from upright. A basin
// that's been taken, by the porter or in a pick-off, remembers where it lay but is no longer there.
pub data Basin { width: Width, center: Point, angle: F64 = 0.0, is_taken: Bool = false }
pub Basin is Json

pub fn depth(width: Width) -> F64 { 5.0 + 0.22 * F64(width) }

// The middle of the metal from rim to rim, around the center of mass of an upright basin.
pub fn profile(width: Width) -> [Point; 6] {
  (across, deep) = (F64(width), depth(width))
  rim = vec2((across - thickness) / 2.0, 0.7 * deep)
  knee = vec2(0.38 * across, -0.05 * deep)
  foot = vec2(0.3 * across, -0.3 * deep)
  [mirrored(rim), mirrored(knee), mirrored(foot), foot, knee, rim]
}

fn mirrored(point: Point) -> Point { vec2(-point.x, point.y) }

// The unit vector at this angle from the x axis.
pub fn heading(angle: F64) -> Point { vec2(angle.cos(), angle.sin()) }

// The profile where the basin is now.
pub fn Basin.outline(self) -> List<Point> {
  turn = heading(@angle)
  profile(@width).map(point => @center + point.rotate(turn))
}

// The height of the highest metal above the ground.
pub fn Basin.top(self) -> F64 {
  // No corner stands above it, and it's no higher than it needs to be.
  claim every point in @outline() { not (point.y + thickness / 2.0 > result) }
  claim result.is_nan()
    or result == @center.y + thickness / 2.0
    or any point in @outline() { result == point.y + thickness / 2.0 }

  var highest = @center.y
  for point in @outline() { highest = max(highest, point.y) }
  highest + thickness / 2.0
}

pub fn Basin.is_same_way_up(self, other: Basin) -> Bool {
  (@angle - other.angle).cos() > same_way_cosine
}

pub fn Basin.is_upside_down(self) -> Bool { @angle.cos() < -same_way_cosine }

// Whether the whole of this basin's flat foot is in the other's hollow.
pub fn Basin.is_inside(self, other: Basin) -> Bool {
  @outline()[2..4].all(corner => other.encloses(corner))
}

// Whether a point by the metal is on its outside, and not in the hollow or over the mouth.
pub fn Basin.has_on_outside(self, point: Point) -> Bool {
  rims = @outline()
  (rims[5] - rims[0]).cross(point - rims[0]) < 0.0 and not @encloses(point)
}

// The outline is convex once its mouth is closed, so a point inside is to the left of every edge.
fn Basin.encloses(self, point: Point) -> Bool {
  corners = @outline()
  for i, from in corners {
    to = corners[(i + 1) % corners.size]
    if (to - from).cross(point - from) <= 0.0 { return false }
  }

  true
}

// Whether this basin is upside down, with a narrower one under its mouth.
pub fn Basin.covers(self, other: Basin) -> Bool {
  claim if result {
    @is_upside_down() and other.width < @width and other.center.y < @center.y
  }

  offset = other.center - @center
  is_over = offset.y < 0.0 and offset.x.abs() < F64(@width) / 2.0
  @is_upside_down() and other.width < @width and is_over
}
