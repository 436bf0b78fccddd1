// What the tests of the mats share.
import ./basin { Basin }
import ./stall { Mat }

// Whether a wall passes from above a mat to below it, between the mat's ends. A basin whose center
// is below the mats is in front of them.
pub fn is_speared(basin: Basin) -> Bool {
  if basin.center.y < Mat.near.center().y { return false }
  corners = basin.outline()
  for i in 1..corners.size {
    (from, to) = (corners[i - 1], corners[i])
    part = (Mat.near.center().y - from.y) / (to.y - from.y)
    x = from.x + part * (to.x - from.x)
    if 0.0 < part < 1.0 and Mat.all.any(mat => mat.distance(x) < 39.0) { return true }
  }

  false
}
