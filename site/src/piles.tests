fn on_mat(mat: Mat) -> Footing { Footing { x: mat.x, mat, supports: [] } }
fn on_basins(x: F64, supports: [Int]) -> Footing { Footing { x, mat: none, supports } }
fn mats(footings: [Footing]) -> List<Mat?> { place(footings).map(placing => placing.mat) }

// The near and middle mats are at 152 and 254, so 203 is halfway.

test "a bridge waits for the taller of its two stacks" {
  tall = [on_basins(230.0, [3]), on_basins(240.0, [4]), on_mat(:middle)]
  expect mats([on_mat(:near), on_basins(204.0, [0, 2])][..] + tall)[1] == Mat.middle
  expect mats([on_mat(:near), on_basins(202.0, [0, 2])][..] + tall)[1] == Mat.near
}

test "a bridge that's exactly halfway is in the stack that's closer to the helper" {
  expect mats([on_mat(:middle), on_mat(:near), on_basins(203.0, [0, 1])])[2] == Mat.near
}

test "a bridge waits for a basin that leans out past halfway" {
  leaning = on_basins(210.0, [0])
  expect mats([on_mat(:near), on_mat(:middle), on_basins(201.0, [1, 3]), leaning])[2] == Mat.near
}

test "basins that hold only each other up are spilled" {
  expect mats([on_mat(:near), on_basins(152.0, [2]), on_basins(152.0, [1])])[1..] == [none, none]
}

test "a ring is in the stack that it stands on, and a bridge from it is in the nearer one" {
  ring = [on_basins(240.0, [3]), on_basins(250.0, [2, 4]), on_mat(:middle)]
  for (x, mat) in [(210.0, Mat.middle), (196.0, Mat.near)] {
    footings = [on_mat(:near), on_basins(x, [0, 2])][..] + ring
    expect mats(footings) == [Mat.near, mat, Mat.middle, Mat.middle, Mat.middle]
    expect place(footings).map(placing => placing.is_tangled) == [false, true, true, true, false]
  }
}
