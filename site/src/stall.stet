// Where the fixed parts of the stall stand.
import json { Json }
import vectors { vec2 }
import ./basin { Point, thickness }

pub table Mat | label: Str | x: F64 {
  near        | "Near"     | 152.0
  middle      | "Middle"   | 254.0
  far         | "Far"      | 356.0
}

pub Mat is Json

pub const mat_width = 80.0

// The height of a mat's upper surface, on its stool. Only the mat is solid, so a basin that misses
// it drops in front of the stool's legs.
pub const mat_level = 58.0

// The height at which a stack that's been carried away hangs, over its mat.
pub const shelf_level = 176.0

// Where a basin leaves the helper's hands.
pub const hand: Point = vec2(62.0, 124.0)

pub const ground: List<Point> = [vec2(-5000.0, -thickness / 2.0), vec2(5000.0, -thickness / 2.0)]

pub fn Mat.center(self) -> Point { vec2(@x, mat_level - thickness / 2.0) }

// The mat as it lies on its stool.
pub fn Mat.outline(self) -> List<Point> {
  half = vec2((mat_width - thickness) / 2.0, 0.0)
  [@center() - half, @center() + half]
}

pub fn Mat.distance(self, x: F64) -> F64 { (@x - x).abs() }

// Of two that are equally near, it's the first.
pub fn nearest(mats: [Mat], x: F64) -> Mat? {
  claim (result is none) == mats.is_empty()
  claim if result is some(mat) {
    mats.has(mat) and every other in mats { not (other.distance(x) < mat.distance(x)) }
  }

  mats.min_by(mat => mat.distance(x))
}
