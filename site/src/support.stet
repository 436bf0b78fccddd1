// What holds each basin up, and so which stack it's in.
import ./basin { Basin }
import ./gaps
import ./piles { Footing, Placing }
import ./stall { Mat }

// A basin whose `mat` is none is spilled, unless it has been taken.
pub fn find_stacks(basins: [Basin]) -> List<Placing> {
  // A kept night is surveyed as it's read, whatever it holds.
  claim never panics
  claim result.size == basins.size

  // One that's unstackable is in no stack. Any other that lies on a mat is in the nearest that it
  // lies on.
  claim every i, basin in basins {
    if is_unstackable(basin) {
      result[i].mat is none
    } else {
      mat_beneath(basin) is none or result[i].mat == mat_beneath(basin)
    }
  }

  // A stack is only what its mat holds up, by way of basins that are in the same stack.
  claim every i, basin in basins {
    if result[i].mat is not none and mat_beneath(basin) is none {
      any j, lower in basins {
        rests_on(basin, lower)
          and result[j].mat == result[i].mat
          and result[j].turn < result[i].turn
      }
    }
  }

  // However high it lies, a basin that rests on a stack isn't spilled. If it rests on two, it's in
  // the nearer, unless it's on a mat as well or is tangled.
  claim every i, basin in basins {
    every j, lower in basins {
      if result[j].mat is some(mat) and rests_on(basin, lower) and not is_unstackable(basin) {
        result[i].mat is some(own)
          and (mat_beneath(basin) is not none
            or result[i].is_tangled
            or not is_nearer(basin, mat, own))
      }
    }
  }

  // A tangled basin always rests on another, so there's a ring somewhere beneath it.
  claim every i, basin in basins {
    if result[i].is_tangled {
      any j, lower in basins { result[j].is_tangled and rests_on(basin, lower) }
    }
  }

  footings = basins.map(basin => footing_of(basin, basins))
  placings = piles.place(footings)
  prove every i, basin in basins { identical(footings[i].x, basin.center.x) }
  prove every i, footing in footings {
    every j in 0..basins.size {
      if footing.supports.has(j)
          and footing.mat is none
          and not placings[i].is_tangled
          and placings[j].mat is some(mat) {
        placings[i].mat is some(own) and not (mat.distance(footing.x) < own.distance(footing.x))
      }
    }
  }

  placings
}

spec fn is_nearer(basin: Basin, mat: Mat, than: Mat) -> Bool {
  (mat.x - basin.center.x).abs() < (than.x - basin.center.x).abs()
}

pub fn rests_on(upper: Basin, lower: Basin) -> Bool {
  not lower.is_taken and gaps.rests_on(upper.outline(), lower.outline())
}

// A basin that's wedged inside another can press it upward too, so only the outside counts here.
pub fn sits_on(upper: Basin, lower: Basin) -> Bool {
  claim if result { rests_on(upper, lower) }

  if lower.is_taken { return false }
  gaps.bearing_points(upper.outline(), lower.outline()).any(point => upper.has_on_outside(point))
}

// Such a basin is in no mat's stack, whatever it rests on.
pub fn is_unstackable(basin: Basin) -> Bool {
  basin.is_taken or has_fallen(basin) or is_pierced(basin)
}

// Its center is below the mats, so it's on the ground or on other fallen basins.
pub fn has_fallen(basin: Basin) -> Bool { basin.center.y < stall.mat_level }

// A mat, as it lies on its stool, passes through the basin's wall.
pub fn is_pierced(basin: Basin) -> Bool {
  Mat.all.any(mat => gaps.do_cross(basin.outline(), mat.outline()))
}

pub fn lies_on(basin: Basin, mat: Mat) -> Bool { gaps.rests_on(basin.outline(), mat.outline()) }

// A basin that bridges two mats belongs to the one that's nearer its center.
pub fn mat_beneath(basin: Basin) -> Mat? {
  claim if result is some(own) { lies_on(basin, own) }
  claim every mat: Mat {
    if lies_on(basin, mat) { result is some(own) and not is_nearer(basin, mat, own) }
  }

  stall.nearest(Mat.all.filter(mat => lies_on(basin, mat)), basin.center.x)
}

fn footing_of(basin: Basin, basins: [Basin]) -> Footing {
  claim result.is_among(basins.size) and identical(result.x, basin.center.x)
  claim result.mat == if is_unstackable(basin) { none } else { mat_beneath(basin) }
  claim every j, lower in basins {
    result.supports.has(j) == (not is_unstackable(basin) and rests_on(basin, lower))
  }

  if is_unstackable(basin) {
    return Footing { x: basin.center.x, mat: none, supports: [] }
  }

  var supports = List<Int>()
  for j, lower in basins {
    if rests_on(basin, lower) { supports.push(j) }
  }

  Footing { x: basin.center.x, mat: mat_beneath(basin), supports }
}
