import vectors { vec2 }

const shelf: List<Point> = [vec2(0.0, 0.0), vec2(100.0, 0.0)]

fn plank(height: F64) -> List<Point> { [vec2(40.0, height), vec2(60.0, height)] }

test "a gap is measured between surfaces, and pushes the first outline away" {
  found = between(plank(2.6), shelf, 2.0)
  expect found.size == 2 and found[0].id != found[1].id
  expect found.all(gap => gap.size.is_near(1.0, 0.001) and gap.normal.y > 0.999)
  expect between(shelf, plank(2.6), 2.0).map(gap => gap.normal.y.round()) == [-1.0, -1.0]
  expect between(plank(2.6), shelf, 0.9).is_empty()
}

test "a thing rests only on what touches it from below" {
  expect rests_on(plank(1.6), shelf)
  expect not rests_on(plank(2.6), shelf)
  expect between(plank(-1.6), shelf, touching).size == 2 and not rests_on(plank(-1.6), shelf)
}

test "a thing doesn't rest on a wall that it only stands beside" {
  (wall, post) = ([vec2(0.0, 0.0), vec2(0.0, 100.0)], [vec2(1.6, 40.0), vec2(1.6, 60.0)])
  expect between(post, wall, touching).size == 2 and not rests_on(post, wall)
}

test "outlines cross only where each passes through the other" {
  post = [vec2(50.0, 30.0), vec2(50.0, 10.0), vec2(50.0, -10.0)]
  expect do_cross(post, shelf) and do_cross(shelf, post)
  expect not do_cross(post[..2], shelf) and not do_cross(shelf, post[..2])
  expect not do_cross(post.map(point => point + vec2(51.0, 0.0)), shelf)
}
