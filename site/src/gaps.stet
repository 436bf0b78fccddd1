// Finds where two outlines touch, or nearly do.
import ./basin { Point, thickness }

// Things this close count as touching once they've come to rest.
const touching = 0.3

// No outline has more corners than a basin's.
const most_corners = 6

// The space between a corner of one outline and an edge of the other. `normal` is the way that the
// first outline would be pushed, and `size` is below zero where they overlap. `id` names the corner
// and the edge, so that a gap can be followed from one moment to the next.
pub data Gap { id: Int, point: Point, normal: Point, size: F64 }

// Two lines that don't cross are closest at a corner of one of them, so only corners are tried.
pub fn between(first: [Point], second: [Point], within: F64) -> List<Gap> {
  var found = from_corners(first, second, within)
  for gap in from_corners(second, first, within) {
    found.push(Gap { ..gap, id: -1 - gap.id, normal: -gap.normal })
  }

  found
}

fn from_corners(corners: [Point], edges: [Point], within: F64) -> List<Gap> {
  reach = thickness + within
  var found = List<Gap>()
  for i, corner in corners {
    for j in 1..edges.size {
      away = corner - nearest_point(edges[j - 1], edges[j], corner)
      if away.length_squared() > reach * reach { continue }
      normal = away.normalize() else continue
      point = corner - away / 2.0
      found.push(Gap { id: i * most_corners + j, point, normal, size: away.length() - thickness })
    }
  }

  found
}

fn nearest_point(from: Point, to: Point, target: Point) -> Point {
  edge = to - from
  from + edge * ((target - from).dot(edge) / edge.length_squared()).clamp(0.0, 1.0)
}

// Whether an edge of one outline passes through an edge of the other.
pub fn do_cross(first: [Point], second: [Point]) -> Bool {
  for i in 1..first.size {
    for j in 1..second.size {
      (one, other) = (first[i - 1..=i], second[j - 1..=j])
      if straddles(one, other) and straddles(other, one) { return true }
    }
  }

  false
}

// Whether an edge has an end on each side of a line.
fn straddles(edge: [Point], line: [Point]) -> Bool {
  along = line[1] - line[0]
  along.cross(edge[0] - line[0]) * along.cross(edge[1] - line[0]) < 0.0
}

// The places where the two touch that hold `upper` up.
pub fn bearing_points(upper: [Point], lower: [Point]) -> List<Point> {
  between(upper, lower, touching).filter(gap => gap.normal.y > 0.05).map(gap => gap.point)
}

pub fn rests_on(upper: [Point], lower: [Point]) -> Bool {
  not bearing_points(upper, lower).is_empty()
}
