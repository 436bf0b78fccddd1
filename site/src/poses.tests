// Basins that are put in place by hand, for the tests of the rules.
import math { pi }
import vectors { vec2 }
import ./basin { Basin, Width, depth, thickness }
import ./stall { mat_level }

// An upright basin whose underside is `height` above the mats.
pub fn upright(width: Width, x: F64, height: F64 = 0.0) -> Basin {
  Basin { width, center: vec2(x, mat_level + height + thickness / 2.0 + 0.3 * depth(width)) }
}

// An upside-down basin whose rim is `height` above the mats.
pub fn upturned(width: Width, x: F64, height: F64 = 0.0) -> Basin {
  y = mat_level + height + thickness / 2.0 + 0.7 * depth(width)
  Basin { width, center: vec2(x, y), angle: pi }
}

pub fn posed(width: Width, x: F64, y: F64, degrees: F64 = 0.0) -> Basin {
  Basin { width, center: vec2(x, y), angle: degrees.to_radians() }
}
