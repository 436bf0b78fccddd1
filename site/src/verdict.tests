import vectors { vec2 }
import ./basin { Basin }
import ./poses { upright }

const near: F64 = Mat.near.x
const middle: F64 = Mat.middle.x
const far: F64 = Mat.far.x

fn lift_between(before: Survey, after: Survey, limit: Int = 300) -> Lift {
  Lift { before, picked_up: before, after, limit }
}

fn untouched(basins: [Basin], limit: Int) -> Lift {
  lift_between(Survey(basins), Survey(basins), limit)
}

// The figures if every mat had this same lift, and he took what he passed.
fn Lift.tally(self) -> Tally {
  loads = Mat.all.filter_map(mat => @load(mat))
  Tally(loads, @after.without(loads.flat_map(load => load.positions)))
}

test "a stack that's exactly at the limit is carried" {
  expect untouched([upright(60, near)], 198).verdict(:near) == :carried
  expect untouched([upright(60, near)], 197).verdict(:near) == :too_tall
  expect untouched([upright(60, near)], 198).verdict(:far) == :empty
}

test "a stack that loses a basin has fallen apart, even if the rest is low enough" {
  before = Survey([upright(30, near), upright(60, near, height: 13.2)])
  after = Survey([upright(30, near), upright(60, near, height: -stall.mat_level)])
  lift = lift_between(before, after)
  expect lift.verdict(:near) == :fell_apart
  expect lift.tally() == Tally { carried: 0, left: 1, spilled: 1, nested: 0 }
}

test "a stack whose top slides down beside it has fallen apart, though nothing left the mat" {
  before = Survey([upright(24, near), upright(40, near, height: 11.9)])
  beside = Basin { ..upright(40, near), center: upright(40, near).center + vec2(34.0, 0.0) }
  after = Survey([upright(24, near), beside])
  expect before.stack(:near).size == 2 and after.stack(:near).size == 2
  expect lift_between(before, after).verdict(:near) == :fell_apart
}

test "nests count only in the stacks that are carried" {
  low = [upright(40, near), upright(24, near, height: 1.6)]
  tall = [upright(68, far), upright(60, far, height: 1.6), upright(50, far, height: 3.2)]
  expect untouched(low[..] + tall, 200).tally()
    == Tally { carried: 2, left: 3, spilled: 0, nested: 1 }
}

test "a stack has to keep the basins that he found in it, and those that it had when he lifted it" {
  (whole, less) = (
    Survey([upright(60, near), upright(40, near, height: 1.6)]),
    Survey([upright(60, near), upright(40, far)]),
  )
  expect Lift { before: whole, picked_up: less, after: less, limit: 300 }.verdict(:near)
    == :fell_apart
  expect Lift { before: less, picked_up: whole, after: less, limit: 300 }.verdict(:near)
    == :fell_apart
  expect Lift { before: less, picked_up: whole, after: whole, limit: 300 }.verdict(:near)
    == :carried
}

fn taken(basin: Basin) -> Basin { Basin { ..basin, is_taken: true } }

fn near_only(lift: Lift) -> List<Load> { [lift.load(:near) else panic("it passed")] }

test "a basin that drops onto a mat after he has taken its stack is left" {
  loads = near_only(untouched([upright(60, near), upright(40, middle)], 300))
  expect Tally(loads, Survey([taken(upright(60, near)), upright(40, near)]))
    == Tally { carried: 1, left: 1, spilled: 0, nested: 0 }
}

test "a basin that fell onto a stack during its lift adds nothing to what he takes" {
  before = Survey([upright(30, near), upright(60, middle)])
  lift =
    lift_between(before, Survey([upright(30, near), upright(60, near, height: 13.2)]), limit: 380)
  expect lift.verdict(:near) == :carried and lift.after.height(:near) == 330
  expect lift.load(:near)?.stack == before.stack(:near)
  expect lift.tally().left == 1
}

test "a passed stack's nests are counted as he passed them" {
  nest = [upright(60, near), upright(40, near, height: 1.6)]
  expect Tally(near_only(untouched(nest, 200)), Survey(nest.map(taken)))
    == Tally { carried: 2, left: 0, spilled: 0, nested: 1 }
}

expect Tally { carried: 2, left: 2, spilled: 1, nested: 1 }.stars(1) == 0
expect Tally { carried: 3, left: 2, spilled: 1, nested: 2 }.stars(1) == 1
expect Tally { carried: 5, left: 0, spilled: 1, nested: 4 }.stars(1) == 1
expect Tally { carried: 6, left: 0, spilled: 0, nested: 3 }.stars(4) == 2
expect Tally { carried: 6, left: 0, spilled: 0, nested: 4 }.stars(4) == 3
