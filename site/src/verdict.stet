// Decides which stacks the porter will carry, and how well the evening went.
import json { Json }
import ./loads { Load }
import ./stall { Mat }
import ./survey { Survey }

pub type Verdict = empty | fell_apart | too_tall | carried

// The stall before the porter came, as he picked a stack up, and once he had set it down. `limit`
// is the greatest height that he'll carry, in millimeters.
pub data Lift { before: Survey, picked_up: Survey, after: Survey, limit: Int }
pub Lift is Json

pub fn Lift.verdict(self, mat: Mat) -> Verdict {
  // Lifting another stack may have knocked basins off this one, or onto it, so both count.
  spec held = has_held(mat, @before, @after) and has_held(mat, @picked_up, @after)
  spec is_low = @after.height(mat) <= @limit
  claim (result == :fell_apart) == not held
  claim (result == :empty) == (held and @after.stack(mat).is_empty())
  claim (result == :carried) == (held and is_low and not @after.stack(mat).is_empty())

  // No part of anything that he carries stands above the limit.
  claim if result == :carried {
    every found in @after.findings {
      if found.is_on(mat) { found.top <= @limit }
    }
  }

  if not has_held(mat, @before, @after) or not has_held(mat, @picked_up, @after) {
    return :fell_apart
  }

  if @after.stack(mat).is_empty() { return :empty }
  if @after.height(mat) > @limit { :too_tall } else { :carried }
}

fn has_held(mat: Mat, earlier: Survey, later: Survey) -> Bool {
  // A stack holds if all its basins are still on its mat, and none has slid down to the bottom.
  claim result == every i, found in earlier.findings {
    if found.is_on(mat) {
      later.findings.get(i) is some(now)
        and now.is_on(mat)
        and (found.is_base() or not now.is_base())
    }
  }

  for i, found in earlier.findings {
    if not found.is_on(mat) { continue }
    now = later.findings.get(i) else return false
    if not now.is_on(mat) or (now.is_base() and not found.is_base()) { return false }
  }

  true
}

// How each stack that he has lifted fared.
pub type Lifts = Map<Mat, Lift>

// What he carries away from a mat. A basin that fell onto the stack during its lift isn't in it.
pub fn Lift.load(self, mat: Mat) -> Load? {
  claim (result is none) == (@verdict(mat) != :carried)
  claim if result is some(load) {
    load.mat == mat
      and load.positions == @picked_up.positions(mat)
      and load.stack.size == load.positions.size
      and every i: Int {
        load.positions.has(i) == (@picked_up.findings.get(i) is some(found) and found.is_on(mat))
      }
  }

  // Its basins are listed as they lay when he passed them.
  claim if result is some(load) {
    every at, i in load.positions {
      @after.findings.get(i) == load.stack[at]
        and load.stack[at].is_on(mat)
        and load.stack[at].top <= @limit
    }
  }

  if @verdict(mat) != :carried { return none }
  positions = @picked_up.positions(mat)
  Load { mat, stack: positions.map(i => @after.findings[i]), positions }
}

// `left` counts the basins that are still on the mats. `nested` counts only those that are carried.
pub data Tally { carried: Size, left: Size, spilled: Size, nested: Size }

pub fn Tally.total(self) -> Int { @carried + @left + @spilled }

pub fn Tally.new(loads: [Load], now: Survey) -> Tally {
  claim result.carried == loads.sum(load => load.stack.size)
  claim result.nested == loads.sum(load => load.nested())
  claim result.left == now.stack(:near).size + now.stack(:middle).size + now.stack(:far).size
  claim result.spilled == now.spilled().size
  claim result.nested <= result.carried

  Tally {
    carried: loads.sum(load => load.stack.size),
    left: Mat.all.sum(mat => now.stack(mat).size),
    spilled: now.spilled().size,
    nested: loads.sum(load => load.nested()),
  }
}

pub type Stars = Int where 0 <= it <= 3

// One star for getting half of them carried, two for all, and three if enough were nested too.
pub fn Tally.stars(self, nests_wanted: Int) -> Stars {
  spec lost = @left + @spilled
  claim (result >= 1) == (@carried >= lost)
  claim (result >= 2) == (lost == 0)
  claim (result == 3) == (lost == 0 and @nested >= nests_wanted)

  if 2 * @carried < @total() { return 0 }
  if @carried < @total() { return 1 }
  if @nested < nests_wanted { 2 } else { 3 }
}

// A player who gets more basins home, in as many nests, never earns fewer stars for it.
pub proof fn doing_better_never_costs_a_star(worse: Tally, better: Tally, nests_wanted: Int) {
  require better.total() == worse.total()
  require better.carried >= worse.carried and better.nested >= worse.nested

  claim better.stars(nests_wanted) >= worse.stars(nests_wanted)
}
