// Decides which stacks the porter will carry, and how well the evening went.
import ./stall { Mat }
import ./survey { Finding, Survey }

pub type Verdict = empty | fell_apart | too_tall | carried

// The stall before the porter came and as it is now, and the greatest height that he'll carry, in
// millimeters.
pub data Inspection { before: Survey, after: Survey, limit: Int }

pub fn Inspection.verdict(self, mat: Mat) -> Verdict {
  // A stack holds if all its basins are still on its mat, and none has slid down to the bottom.
  spec held = every i, found in @before.findings {
    if found.is_on(mat) {
      @after.findings.get(i) is some(now)
        and now.is_on(mat)
        and (found.is_base() or not now.is_base())
    }
  }

  spec is_low = @after.height(mat) <= @limit
  claim (result == :fell_apart) == not held
  claim (result == :carried) == (held and is_low and not @after.stack(mat).is_empty())

  // No part of anything that he carries stands above the limit.
  claim if result == :carried {
    every found in @after.findings {
      if found.is_on(mat) { found.top <= @limit }
    }
  }

  for i, found in @before.findings {
    if not found.is_on(mat) { continue }
    now = @after.findings.get(i) else return :fell_apart
    if not now.is_on(mat) or (now.is_base() and not found.is_base()) { return :fell_apart }
  }

  if @after.stack(mat).is_empty() { return :empty }
  if @after.height(mat) > @limit { :too_tall } else { :carried }
}

fn Inspection.carries(self, found: Finding) -> Bool {
  found.place is :stacked(mat, _) and @verdict(mat) == :carried
}

// `left` counts the basins in stacks that he refused. `nested` counts only those that he carried.
pub data Tally { carried: Int, left: Int, spilled: Int, nested: Int }

pub fn Tally.total(self) -> Int { @carried + @left + @spilled }

pub fn Inspection.tally(self) -> Tally {
  claim result.total() == @after.findings.size
  claim result.spilled == @after.spilled().size
  claim result.carried == @after.findings.count(found => @carries(found))
  claim 0 <= result.nested <= result.carried

  findings = @after.findings
  Tally {
    carried: findings.count(found => @carries(found)),
    left: findings.count(found => not found.is_spilled() and not @carries(found)),
    spilled: findings.count(found => found.is_spilled()),
    nested: findings.count(found => found.is_nested() and @carries(found)),
  }
}

pub type Stars = Int where 0 <= it <= 3

// One star for getting half of them carried, two for all, and three if enough were nested too.
pub fn Tally.stars(self, nests_wanted: Int) -> Stars {
  if 2 * @carried < @total() { return 0 }
  if @carried < @total() { return 1 }
  if @nested < nests_wanted { 2 } else { 3 }
}
