import vectors { vec2 }
import ./basin { Basin, Width, depth }

// An upright basin whose underside is `lift` above a mat.
fn on(mat: Mat, width: Width, lift: F64 = 0.0) -> Basin {
  Basin { width, center: vec2(mat.x, stall.mat_level + lift + 0.8 + 0.3 * depth(width)) }
}

fn untouched(basins: [Basin], limit: Int) -> Inspection {
  Inspection { before: Survey(basins), after: Survey(basins), limit }
}

test "a stack that's exactly at the limit is carried" {
  expect untouched([on(:near, 60)], 198).verdict(:near) == :carried
  expect untouched([on(:near, 60)], 197).verdict(:near) == :too_tall
  expect untouched([on(:near, 60)], 198).verdict(:far) == :empty
}

test "a stack that loses a basin has fallen apart, even if the rest is low enough" {
  before = Survey([on(:near, 30), on(:near, 60, lift: 13.2)])
  after = Survey([on(:near, 30), on(:near, 60, lift: -stall.mat_level)])
  inspection = Inspection { before, after, limit: 300 }
  expect inspection.verdict(:near) == :fell_apart
  expect inspection.tally() == Tally { carried: 0, left: 1, spilled: 1, nested: 0 }
}

test "a stack whose top slides down beside it has fallen apart, though nothing left the mat" {
  before = Survey([on(:near, 24), on(:near, 40, lift: 11.9)])
  beside = Basin { ..on(:near, 40), center: on(:near, 40).center + vec2(34.0, 0.0) }
  after = Survey([on(:near, 24), beside])
  expect before.stack(:near).size == 2 and after.stack(:near).size == 2
  expect Inspection { before, after, limit: 300 }.verdict(:near) == :fell_apart
}

test "nests count only in the stacks that are carried" {
  low = [on(:near, 40), on(:near, 24, lift: 1.6)]
  tall = [on(:far, 68), on(:far, 60, lift: 1.6), on(:far, 50, lift: 3.2)]
  expect untouched(low[..] + tall, 200).tally()
    == Tally { carried: 2, left: 3, spilled: 0, nested: 1 }
}

expect Tally { carried: 2, left: 2, spilled: 1, nested: 1 }.stars(1) == 0
expect Tally { carried: 3, left: 2, spilled: 1, nested: 2 }.stars(1) == 1
expect Tally { carried: 5, left: 0, spilled: 1, nested: 4 }.stars(1) == 1
expect Tally { carried: 6, left: 0, spilled: 0, nested: 3 }.stars(4) == 2
expect Tally { carried: 6, left: 0, spilled: 0, nested: 4 }.stars(4) == 3
