fn on_mat(mat: Mat) -> Footing { Footing { x: mat.x, mat, supports: [] } }
fn on_basins(x: F64, supports: [Int]) -> Footing { Footing { x, mat: none, supports } }
fn mats(footings: [Footing]) -> List<Mat?> { place(footings).map(placing => placing.mat) }

// The near and middle mats are at 152 and 254, so 203 is halfway.

test "a bridge waits for the taller of its two stacks" {
  tall = [on_basins(230.0, [3]), on_basins(240.0, [4]), on_mat(:middle)]
  expect mats([on_mat(:near), on_basins(204.0, [0, 2])][..] + tall)[1] == Mat.middle
  expect mats([on_mat(:near), on_basins(202.0, [0, 2])][..] + tall)[1] == Mat.near
}

test "a bridge that's exactly halfway is in the stack that's closer to the helper" {
  expect mats([on_mat(:middle), on_mat(:near), on_basins(203.0, [0, 1])])[2] == Mat.near
}

test "a bridge waits for a basin that leans out past halfway" {
  leaning = on_basins(210.0, [0])
  expect mats([on_mat(:near), on_mat(:middle), on_basins(201.0, [1, 3]), leaning])[2] == Mat.near
}

test "basins that hold only each other up are spilled" {
  expect mats([on_mat(:near), on_basins(152.0, [2]), on_basins(152.0, [1])])[1..] == [none, none]
}

test "a ring is in the stack that it stands on, and a bridge from it is in the nearer one" {
  ring = [on_basins(240.0, [3]), on_basins(250.0, [2, 4]), on_mat(:middle)]
  for (x, mat) in [(210.0, Mat.middle), (196.0, Mat.near)] {
    footings = [on_mat(:near), on_basins(x, [0, 2])][..] + ring
    expect mats(footings) == [Mat.near, mat, Mat.middle, Mat.middle, Mat.middle]
    expect place(footings).map(placing => placing.is_tangled) == [false, true, true, true, false]
  }
}

// Two basins on mats come first in the list, and then six that may rest on any of the eight.
type Position = Int where 0 <= it < 8
data Wedged { x: Int where 120 <= it <= 390, supports: [Position; 2] }

test "however basins are wedged between two stacks, each is in the nearest that it rests on" (
  wedged: [Wedged; 6],
) {
  var footings = [on_mat(:middle), on_mat(each(Mat.near, Mat.far))].list()
  for basin in wedged {
    footings.push(on_basins(F64(basin.x), basin.supports.map(j => Int(j))))
  }

  found = mats(footings)
  for i in 2..footings.size {
    beneath = Mat.all.filter(mat => footings[i].supports.any(j => found[j] == mat))
    expect found[i] == beneath.min_by(mat => (mat.x - footings[i].x).abs())
  }
}

test "two basins that each lean out over the other's stack end up in the middle one" {
  (leaning_left, leaning_right) = (on_basins(196.0, [1, 2]), on_basins(210.0, [0, 3]))
  expect mats([on_mat(:near), on_mat(:middle), leaning_right, leaning_left])[2..]
    == [Mat.middle, Mat.middle]
}
