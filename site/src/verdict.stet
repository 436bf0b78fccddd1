// Decides which stacks the porter will carry, and how well the evening went.
import ./stall { Mat }
import ./survey { Survey }

pub type Verdict = empty | fell_apart | too_tall | carried

// The stall before the porter came, as he picked a stack up, and once he had set it down. `limit`
// is the greatest height that he'll carry, in millimeters.
pub data Inspection { before: Survey, picked_up: Survey, after: Survey, limit: Int }

pub fn Inspection.verdict(self, mat: Mat) -> Verdict {
  // Lifting another stack may have knocked basins off this one, or onto it, so both count.
  spec held = has_held(mat, @before, @after) and has_held(mat, @picked_up, @after)
  spec is_low = @after.height(mat) <= @limit
  claim (result == :fell_apart) == not held
  claim (result == :empty) == (held and @after.stack(mat).is_empty())
  claim (result == :carried) == (held and is_low and not @after.stack(mat).is_empty())

  // No part of anything that he carries stands above the limit.
  claim if result == :carried {
    every found in @after.findings {
      if found.is_on(mat) { found.top <= @limit }
    }
  }

  if not has_held(mat, @before, @after) or not has_held(mat, @picked_up, @after) {
    return :fell_apart
  }

  if @after.stack(mat).is_empty() { return :empty }
  if @after.height(mat) > @limit { :too_tall } else { :carried }
}

fn has_held(mat: Mat, earlier: Survey, later: Survey) -> Bool {
  // A stack holds if all its basins are still on its mat, and none has slid down to the bottom.
  claim result == every i, found in earlier.findings {
    if found.is_on(mat) {
      later.findings.get(i) is some(now)
        and now.is_on(mat)
        and (found.is_base() or not now.is_base())
    }
  }

  for i, found in earlier.findings {
    if not found.is_on(mat) { continue }
    now = later.findings.get(i) else return false
    if not now.is_on(mat) or (now.is_base() and not found.is_base()) { return false }
  }

  true
}

// How each stack that he has lifted fared.
pub type Lifts = Map<Mat, Inspection>

// A basin can fall onto a stack during its lift or after it, and a later lift can knock one off. So
// it's carried only if he picked it up in that stack, and it's still there and within the limit.
pub fn is_carried(index: Int, lifts: Lifts, now: Survey) -> Bool {
  require 0 <= index < now.findings.size

  spec found = now.findings[index]
  claim result == any mat, lift in lifts {
    lift.verdict(mat) == :carried
      and lift.picked_up.findings.get(index) is some(lifted)
      and lifted.is_on(mat)
      and found.is_on(mat)
      and found.top <= lift.limit
  }

  :stacked(mat, _) = now.findings[index].place else return false
  lift = lifts.get(mat) else return false
  lifted = lift.picked_up.findings.get(index) else return false
  lift.verdict(mat) == :carried and lifted.is_on(mat) and now.findings[index].top <= lift.limit
}

// `left` counts the basins that are in a stack but aren't carried. `nested` counts only those that
// are.
pub data Tally { carried: Size, left: Size, spilled: Size, nested: Size }

pub fn Tally.total(self) -> Int { @carried + @left + @spilled }

pub fn Tally.new(lifts: Lifts, now: Survey) -> Tally {
  spec indexes = range_list(0, now.findings.size)
  claim result.total() == now.findings.size
  claim result.spilled == now.spilled().size
  claim result.carried == indexes.count(i => is_carried(i, lifts, now))
  claim result.nested
    == indexes.count(i => is_carried(i, lifts, now) and now.findings[i].is_nested())
  claim result.nested <= result.carried

  // Wherever the basins fall, he never carries more than he picked up.
  claim result.carried <= indexes.count(i => was_picked_up(i, lifts))

  var carried = 0, left = 0, spilled = 0, nested = 0
  for i, found in now.findings {
    if is_carried(i, lifts, now) {
      carried += 1
      if found.is_nested() { nested += 1 }
    } else if found.is_spilled() {
      spilled += 1
    } else {
      left += 1
    }
  }

  Tally { carried, left, spilled, nested }
}

spec fn was_picked_up(index: Int, lifts: Lifts) -> Bool {
  any mat, lift in lifts {
    lift.picked_up.findings.get(index) is some(found) and found.is_on(mat)
  }
}

pub type Stars = Int where 0 <= it <= 3

// One star for getting half of them carried, two for all, and three if enough were nested too.
pub fn Tally.stars(self, nests_wanted: Int) -> Stars {
  spec lost = @left + @spilled
  claim (result >= 1) == (@carried >= lost)
  claim (result >= 2) == (lost == 0)
  claim (result == 3) == (lost == 0 and @nested >= nests_wanted)

  if 2 * @carried < @total() { return 0 }
  if @carried < @total() { return 1 }
  if @nested < nests_wanted { 2 } else { 3 }
}

// A player who gets more basins home, in as many nests, never earns fewer stars for it.
pub proof fn doing_better_never_costs_a_star(worse: Tally, better: Tally, nests_wanted: Int) {
  require better.total() == worse.total()
  require better.carried >= worse.carried and better.nested >= worse.nested

  claim better.stars(nests_wanted) >= worse.stars(nests_wanted)
}
