import vectors { vec2 }
import ./poses { posed, upright, upturned }
import ./spears { is_speared }

fn places(basins: [Basin]) -> List<Place> { Survey(basins).findings.map(found => found.place) }

const middle: F64 = Mat.middle.x

test "an empty stall has no stacks" {
  survey = Survey([])
  expect survey.spilled().is_empty()
  expect Mat.all.all(mat => survey.stack(mat).is_empty() and survey.height(mat) == 0)
}

test "each basin nests in the one that it rests in, whatever their order in the list" {
  basins = [upright(30, middle, 3.2), upright(50, middle, 1.6), upright(60, middle)]
  expect places(basins)
    == [:stacked(:middle, :nested(1)), :stacked(:middle, :nested(2)), :stacked(:middle, :base)]

  // The 60 is 18.2 deep and 1.6 thick, and the others end below its rim.
  expect Survey(basins).height(:middle) == 198
  expect Survey(basins).height(:near) == 0
}

test "a big basin on a small one is loose, and their heights add up" {
  basins = [upright(30, middle), upright(60, middle, 13.2)]
  expect places(basins) == [:stacked(:middle, :base), :stacked(:middle, :loose)]
  expect Survey(basins).height(:middle) == 132 + 198
}

test "a basin isn't nested in one of its own width" {
  expect places([upright(50, middle), upright(50, middle, 3.9)])[1] == :stacked(:middle, :loose)
}

test "a basin that's upside down in a wider one isn't nested" {
  expect places([upright(68, middle), upturned(30, middle, 1.6)])[1] == :stacked(:middle, :loose)
}

test "a basin on a smaller one isn't nested in the big one around them both" {
  basins = [upright(68, middle), upright(24, middle, 1.6), upright(44, middle, 13.5)]
  expect basins[2].is_inside(basins[0])
  expect places(basins)[2] == :stacked(:middle, :loose)
}

test "a wide basin upside down over a narrow one is a lid, and nests nothing" {
  basins = [upright(30, middle), upturned(60, middle)]
  expect places(basins) == [:stacked(:middle, :base), :stacked(:middle, :lid)]
  expect places([upturned(30, middle), upturned(60, middle)]) == places(basins)
}

test "basins on the ground are spilled, even one inside another" {
  basins = [upright(60, middle, -stall.mat_level), upright(40, middle, 1.6 - stall.mat_level)]
  expect places(basins) == [:spilled, :spilled]
  expect Survey(basins).spilled().size == 2 and Survey(basins).height(:middle) == 0
}

test "a basin that bridges two mats is in the nearer stack, with all that it holds" {
  between = (Mat.near.x + middle) / 2.0
  expect places([upright(68, between + 2.0), upright(24, between - 3.0, 1.6)])
    == [:stacked(:middle, :base), :stacked(:middle, :nested(0))]
  expect places([upright(68, between - 2.0)]) == [:stacked(:near, :base)]
}

test "a tower is one stack to its very top, whatever its order in the list" {
  // Each 68 stands 21.56 high, and they're upright and upside down by turns.
  tower = List.filled_by(12, i => if i % 2 == 0 {
    upright(68, middle, 21.56 * F64(i))
  } else {
    upturned(68, middle, 21.56 * F64(i))
  })

  for basins in [tower, tower.reversed()] {
    expect Survey(basins).stack(:middle).size == 12 and Survey(basins).height(:middle) == 2587
  }
}

test "a basin that lies on two stacks is in the nearer, with all that it holds" {
  between = (Mat.near.x + middle) / 2.0
  (left, right) = (upturned(30, between - 24.0), upturned(30, between + 24.0))
  for (aside, mat) in [(2.0, Mat.middle), (-2.0, Mat.near)] {
    (bridge, held) = (upright(68, between + aside, 13.2), upright(24, between - aside, 14.8))
    expect rests_on(bridge, left) and rests_on(bridge, right)
    expect places([left, right, bridge, held])[2..]
      == [:stacked(mat, :loose), :stacked(mat, :nested(2))]
    expect places([held, bridge, right, left])[..2]
      == [:stacked(mat, :nested(1)), :stacked(mat, :loose)]
  }
}

test "a basin is spilled if nothing holds it up, or only a fallen one does" {
  expect places([upright(60, middle), upright(40, middle, 60.0)])[1] == :spilled

  (fallen, above) = (upturned(60, 203.0, -19.8), upright(30, 203.0))
  expect rests_on(above, fallen) and places([fallen, above]) == [:spilled, :spilled]
}

test "a lid that's tipped up nests nothing, though a narrower basin lies on its lower wall" {
  lid = Basin { width: 60, center: vec2(200.6, 87.33), angle: 140.0.to_radians() }
  for (offset, degrees) in [(vec2(1.0, -17.0), 140.0), (vec2(6.0, -13.0), 110.0)] {
    under = Basin { width: 40, center: lid.center + offset, angle: degrees.to_radians() }
    expect under.is_inside(lid) and under.is_same_way_up(lid) and rests_on(under, lid)
    expect places([lid, under]) == [:stacked(:middle, :lid), :stacked(:middle, :loose)]
  }
}

test "an upside-down basin over another stack's basin is no lid, but a bottom basin" {
  (over, under) = (upturned(68, 190.0), upright(24, 221.0))
  expect over.covers(under)
  expect places([over, under]) == [:stacked(:near, :base), :stacked(:middle, :base)]
}

test "an upside-down basin over a spilled one is no lid" {
  basins = [upturned(60, middle), upright(30, middle, -stall.mat_level)]
  expect basins[0].covers(basins[1]) and places(basins) == [:stacked(:middle, :base), :spilled]
}

test "basins side by side are both at the bottom, and one across them isn't" {
  basins = [upright(24, middle - 15.0), upright(24, middle + 15.0), upright(50, middle, 11.9)]
  expect places(basins)
    == [:stacked(:middle, :base), :stacked(:middle, :base), :stacked(:middle, :loose)]
}

// These pairs come from played games. In each, the narrower basin presses upward on the other's
// rim or wall, from within.
const wedged_pairs: List<(Basin, Basin)> = [
  (posed(40, 172.158, 64.513, 0.01), posed(28, 169.290, 68.801, 11.47)),
  (posed(48, 212.159, 69.808, -19.93), posed(40, 215.175, 78.156, 1.67)),
  (posed(40, 152.567, 69.391, 25.46), posed(36, 152.014, 77.116, 28.68)),
  (posed(36, 239.476, 79.251, -17.53), posed(24, 237.253, 83.999, -9.56)),
  (posed(40, 215.141, 66.094, -0.07), posed(36, 215.831, 82.686, 48.93)),
]

// Moves the basins together until the first touches the floor of a 68 on the middle mat.
fn set_in_widest(basins: [Basin]) -> List<Basin> {
  host = upright(68, middle)
  var shift = host.center + vec2(0.0, 30.0) - basins[0].center
  while not rests_on(Basin { ..basins[0], center: basins[0].center + shift }, host) {
    shift.y -= 0.1
  }

  [host][..] + basins.map(basin => Basin { ..basin, center: basin.center + shift })
}

test "a basin stays nested when a narrower one lies tilted or wedged in it" {
  (holder, held) = wedged_pairs[each(0..5)]
  expect rests_on(holder, held)
  expect places(set_in_widest([holder]))[1] == :stacked(:middle, :nested(0))
  expect places(set_in_widest([holder, held]))[1] == :stacked(:middle, :nested(0))
}

// This too is from a game. The 44 stands on its side, with its lower wall under the 56.
test "a basin that rests in its host isn't nested if a narrower one props it up" {
  host = posed(64, 260.034, 64.524, 0.0)
  (propped, prop) = (posed(56, 259.172, 69.377, 7.49), posed(44, 279.342, 74.872, 57.44))
  expect places([host, propped])[1] == :stacked(:middle, :nested(0))
  expect places([host, propped, prop])[1] == :stacked(:middle, :loose)
}

test "a narrower basin that's hooked over the rim, and presses up from outside, counts as a prop" {
  (holder, hook) = (posed(40, 270.020, 78.663, -3.99), posed(24, 252.962, 89.180, -114.42))
  expect not hook.is_inside(holder)
  expect places(set_in_widest([holder, hook]))[1] == :stacked(:middle, :loose)
}

test "a basin that hangs on the end of a mat is spilled once its center is below it" {
  // It's slid along until its wall rests on the mat's end.
  for (y, is_spilled) in [(57.9, true), (58.1, false)] {
    var hanging = posed(24, 200.0, y, -10.0)
    while not lies_on(hanging, :middle) and hanging.center.x < middle { hanging.center.x += 0.1 }
    expect lies_on(hanging, :middle) and Survey([hanging]).findings[0].is_spilled() == is_spilled
  }
}

test "a basin that has been taken holds nothing up, and neither props nor hosts another" {
  (host, propped, prop) = (
    posed(64, 260.034, 64.524, 0.0),
    posed(56, 259.172, 69.377, 7.49),
    posed(44, 279.342, 74.872, 57.44),
  )
  expect places([host, propped, Basin { ..prop, is_taken: true }])
    == [:stacked(:middle, :base), :stacked(:middle, :nested(0)), :taken]
  expect places([Basin { ..host, is_taken: true }, propped]) == [:taken, :spilled]
}

test "a basin with a mat through its wall is spilled, even if a stack holds it up" {
  // The lid is lowered until it lies on the 40, by when its left wall is through the mat.
  under = upright(40, middle - 5.0)
  var lid = posed(68, middle - 8.0, 100.0, 205.0)
  while not rests_on(lid, under) { lid.center.y -= 0.1 }
  expect is_speared(lid) and places([under, lid]) == [:stacked(:middle, :base), :spilled]
  expect Survey([under, lid]).height(:middle) == 154
}
