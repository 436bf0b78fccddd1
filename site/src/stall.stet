// Where the fixed parts of the stall stand.
import vectors { vec2 }
import ./basin { Point, thickness }

pub table Mat | label: Str | x: F64 {
  near        | "Near"     | 152.0
  middle      | "Middle"   | 254.0
  far         | "Far"      | 356.0
}

pub const mat_width = 80.0

// The height of a mat's upper surface, on its stool. Only the mat is solid, so a basin that misses
// it drops in front of the stool's legs.
pub const mat_level = 58.0

// Where a basin leaves the helper's hands.
pub const hand: Point = vec2(62.0, 124.0)

pub const ground: List<Point> = [vec2(-5000.0, -thickness / 2.0), vec2(5000.0, -thickness / 2.0)]

pub fn Mat.center(self) -> Point { vec2(@x, mat_level - thickness / 2.0) }

// The mat as it lies on its stool.
pub fn Mat.outline(self) -> List<Point> {
  half = vec2((mat_width - thickness) / 2.0, 0.0)
  [@center() - half, @center() + half]
}
