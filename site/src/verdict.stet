// Decides which stacks the porter will carry, and how well the evening went.
import ./stall { Mat }
import ./survey { Finding, Survey }

pub type Verdict = empty | fell_apart | too_tall | carried

// The stall before the porter came, as he picked a stack up, and once he had set it down. `limit`
// is the greatest height that he'll carry, in millimeters.
pub data Inspection { before: Survey, picked_up: Survey, after: Survey, limit: Int }

pub fn Inspection.verdict(self, mat: Mat) -> Verdict {
  // Lifting another stack may have knocked basins off this one, or onto it, so both count.
  spec held = has_held(mat, @before, @after) and has_held(mat, @picked_up, @after)
  spec is_low = @after.height(mat) <= @limit
  claim (result == :fell_apart) == not held
  claim (result == :empty) == (held and @after.stack(mat).is_empty())
  claim (result == :carried) == (held and is_low and not @after.stack(mat).is_empty())

  // No part of anything that he carries stands above the limit.
  claim if result == :carried {
    every found in @after.findings {
      if found.is_on(mat) { found.top <= @limit }
    }
  }

  if not has_held(mat, @before, @after) or not has_held(mat, @picked_up, @after) {
    return :fell_apart
  }

  if @after.stack(mat).is_empty() { return :empty }
  if @after.height(mat) > @limit { :too_tall } else { :carried }
}

fn has_held(mat: Mat, earlier: Survey, later: Survey) -> Bool {
  // A stack holds if all its basins are still on its mat, and none has slid down to the bottom.
  claim result == every i, found in earlier.findings {
    if found.is_on(mat) {
      later.findings.get(i) is some(now)
        and now.is_on(mat)
        and (found.is_base() or not now.is_base())
    }
  }

  for i, found in earlier.findings {
    if not found.is_on(mat) { continue }
    now = later.findings.get(i) else return false
    if not now.is_on(mat) or (now.is_base() and not found.is_base()) { return false }
  }

  true
}

// How each stack that he has lifted fared.
pub type Lifts = Map<Mat, Inspection>

// The basins that he carries away from a mat, by their positions in the list. One that fell onto
// the stack during its lift isn't among them.
pub fn load(lifts: Lifts, mat: Mat) -> List<Int> {
  claim every i: Int {
    result.has(i)
      == (lifts.get(mat) is some(lift)
        and lift.verdict(mat) == :carried
        and lift.picked_up.findings.get(i) is some(found)
        and found.is_on(mat))
  }

  lift = lifts.get(mat) else return []
  if lift.verdict(mat) != :carried { return [] }
  lift.picked_up.positions(mat)
}

// Those basins as they lay when he passed them.
pub fn passed_stack(lifts: Lifts, mat: Mat) -> List<Finding> {
  claim result.size == load(lifts, mat).size
  claim every at, i in load(lifts, mat) {
    lifts.get(mat) is some(lift)
      and lift.after.findings.get(i) == result[at]
      and result[at].is_on(mat)
      and result[at].top <= lift.limit
  }

  lift = lifts.get(mat) else return []
  load(lifts, mat).map(i => lift.after.findings[i])
}

// `left` counts the basins that are still on the mats. `nested` counts only those that are carried.
pub data Tally { carried: Size, left: Size, spilled: Size, nested: Size }

pub fn Tally.total(self) -> Int { @carried + @left + @spilled }

pub fn Tally.new(lifts: Lifts, now: Survey) -> Tally {
  claim result.carried
    == load(lifts, :near).size + load(lifts, :middle).size + load(lifts, :far).size
  claim result.left == now.stack(:near).size + now.stack(:middle).size + now.stack(:far).size
  claim result.spilled == now.spilled().size
  claim result.nested <= result.carried

  carried = passed_stack(lifts, :near) + passed_stack(lifts, :middle) + passed_stack(lifts, :far)
  Tally {
    carried: carried.size,
    left: Mat.all.sum(mat => now.stack(mat).size),
    spilled: now.spilled().size,
    nested: carried.count(found => found.is_nested()),
  }
}

// Each basin that has been taken is in just one load, and no other is in any.
pub spec fn are_all_loaded(lifts: Lifts, now: Survey) -> Bool {
  every i, found in now.findings {
    Mat.all.count(mat => load(lifts, mat).has(i)) == if found.is_taken() { 1 } else { 0 }
  }
}

pub proof fn the_tally_counts_every_basin(lifts: Lifts, now: Survey) {
  require are_all_loaded(lifts, now)
  require every _, lift in lifts { lift.picked_up.findings.size == now.findings.size }

  claim Tally(lifts, now).total() == now.findings.size

  survey.every_basin_is_counted_once(now)
  loads_add_up(lifts, now, now.findings.size)
  prove every mat: Mat {
    load(lifts, mat).size == loaded_among(lifts, mat, now.findings.size)
  }
}

spec fn loaded_among(lifts: Lifts, mat: Mat, first: Int) -> Int {
  range_list(0, first).count(i => load(lifts, mat).has(i))
}

proof fn loads_add_up(lifts: Lifts, now: Survey, first: Int) {
  require are_all_loaded(lifts, now) and 0 <= first <= now.findings.size

  claim now.findings[..first].count(found => found.is_taken())
    == loaded_among(lifts, :near, first)
      + loaded_among(lifts, :middle, first)
      + loaded_among(lifts, :far, first)

  if first > 0 { loads_add_up(lifts, now, first - 1) }
}

pub type Stars = Int where 0 <= it <= 3

// One star for getting half of them carried, two for all, and three if enough were nested too.
pub fn Tally.stars(self, nests_wanted: Int) -> Stars {
  spec lost = @left + @spilled
  claim (result >= 1) == (@carried >= lost)
  claim (result >= 2) == (lost == 0)
  claim (result == 3) == (lost == 0 and @nested >= nests_wanted)

  if 2 * @carried < @total() { return 0 }
  if @carried < @total() { return 1 }
  if @nested < nests_wanted { 2 } else { 3 }
}

// A player who gets more basins home, in as many nests, never earns fewer stars for it.
pub proof fn doing_better_never_costs_a_star(worse: Tally, better: Tally, nests_wanted: Int) {
  require better.total() == worse.total()
  require better.carried >= worse.carried and better.nested >= worse.nested

  claim better.stars(nests_wanted) >= worse.stars(nests_wanted)
}
