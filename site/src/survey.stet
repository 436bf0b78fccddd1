// The rules of nesting. A survey looks at nothing but where the basins lie, and says which stack
// each is in, what part it plays there, and how high it reaches.
import json { Json }
import ./basin { Basin, Width }
import ./stall { Mat }
import ./support { find_stacks, has_fallen, is_pierced, lies_on, mat_beneath, rests_on, sits_on }

// `host` is the position of the basin that it rests in.
pub type Role = base | nested(host: Int) | lid | loose
pub Role is Json { loose as "perched" }

// A basin has one place, so it can't be in two stacks, or both stacked and spilled. One that's
// `taken` has been carried away by the porter, or picked off.
pub type Place = spilled | stacked(mat: Mat, role: Role) | taken
pub Place is Json

// `top` is in millimeters above the mats.
pub data Finding { width: Width, place: Place, top: Int }
pub Finding is Json

pub fn Finding.is_on(self, mat: Mat) -> Bool { @place is :stacked(found, _) and found == mat }
pub fn Finding.is_spilled(self) -> Bool { @place is :spilled }
pub fn Finding.is_taken(self) -> Bool { @place is :taken }
pub fn Finding.is_base(self) -> Bool { @place is :stacked(_, :base) }
pub fn Finding.is_lid(self) -> Bool { @place is :stacked(_, :lid) }
pub fn Finding.is_nested(self) -> Bool { @place is :stacked(_, :nested(_)) }
pub fn Finding.is_loose(self) -> Bool { @place is :stacked(_, :loose) }

// It has a finding for each toss, in order. A basin's position is where it comes in that list.
pub type Survey { pub readonly findings: List<Finding> }
pub Survey is Json

pub fn Survey.new(basins: [Basin]) -> Survey {
  claim result.findings.size == basins.size
  claim every i, found in result.findings {
    found.width == basins[i].width and found.top == top_of(basins[i])
  }

  claim every i, found in result.findings { found.is_taken() == basins[i].is_taken }

  // A basin counts as nested only when it rests inside a wider one, the same way up.
  claim every i, found in result.findings {
    if found.place is :stacked(mat, :nested(host)) {
      0 <= host < basins.size
        and result.findings[host].is_on(mat)
        and fits_in(basins[i], basins[host])
    }
  }

  // One that does is counted, unless it's also sitting on a narrower one.
  claim every i, found in result.findings {
    if sits_on_narrower(basins[i], basins) {
      not found.is_nested()
    } else {
      every j, host in result.findings {
        if found.place is :stacked(mat, _) and host.is_on(mat) and fits_in(basins[i], basins[j]) {
          found.is_nested()
        }
      }
    }
  }

  // A lid is a basin that covers another in its own stack, and nothing is ever nested in one.
  claim every i, found in result.findings {
    found.is_lid()
      == (found.place is :stacked(mat, _)
        and any j, other in result.findings { other.is_on(mat) and basins[i].covers(basins[j]) })
  }

  claim every found in result.findings {
    if found.place is :stacked(_, :nested(host)) { not result.findings[host].is_lid() }
  }

  // A bottom basin is one that lies on its stack's mat, and is neither nested nor a lid.
  claim every i, found in result.findings {
    found.is_base()
      == (found.place is :stacked(mat, _)
        and lies_on(basins[i], mat)
        and not found.is_nested()
        and not found.is_lid())
  }

  // A basin that has fallen, or has a mat through it, is spilled. Any other that rests on a mat is
  // in its stack.
  claim every i, found in result.findings {
    if not found.is_taken() {
      if has_fallen(basins[i]) or is_pierced(basins[i]) {
        found.is_spilled()
      } else {
        if mat_beneath(basins[i]) is some(mat) { found.is_on(mat) }
      }
    }
  }

  // No stack is measured with a mat through one of its basins.
  claim every i, found in result.findings {
    if found.place is :stacked(_, _) { not is_pierced(basins[i]) }
  }

  // So all that `find_stacks` claims is true of the survey's stacks.
  claim every i, found in result.findings {
    every mat: Mat { found.is_on(mat) == (find_stacks(basins)[i].mat == mat) }
  }

  mats = find_stacks(basins).map(placing => placing.mat)
  var findings = List<Finding>()
  for i, basin in basins {
    invariant findings.size == i
    invariant every j, found in findings { found.place == place_of(j, basins, mats) }

    findings.push(Finding {
      width: basin.width,
      place: place_of(i, basins, mats),
      top: top_of(basin),
    })
  }

  prove every j, found in findings {
    every mat: Mat { found.is_on(mat) == (mats[j] == mat) }
  }

  prove every j, found in findings {
    found.is_lid() == (mats[j] is not none and is_lid(j, basins, mats))
  }

  Survey { findings }
}

pub fn Survey.stack(self, mat: Mat) -> List<Finding> { @findings.filter(found => found.is_on(mat)) }

// Where a stack's basins come in the list.
pub fn Survey.positions(self, mat: Mat) -> List<Int> {
  claim result == range_list(0, @findings.size).filter(i => @findings[i].is_on(mat))
  claim result.size == @stack(mat).size
  claim every i: Int {
    result.has(i) == (@findings.get(i) is some(found) and found.is_on(mat))
  }

  var positions = List<Int>()
  for i, found in @findings {
    if found.is_on(mat) { positions.push(i) }
  }

  positions
}

// The survey at the moment when these basins are taken, before the others have moved.
pub fn Survey.without(self, positions: [Int]) -> Survey {
  claim result.findings.size == @findings.size
  claim every i, found in @findings {
    result.findings[i] == if positions.has(i) { Finding { ..found, place: :taken } } else { found }
  }

  var findings = copy @findings
  for i in 0..findings.size {
    if positions.has(i) { findings[i].place = :taken }
  }

  Survey { findings }
}

pub fn Survey.spilled(self) -> List<Finding> { @findings.filter(found => found.is_spilled()) }

pub fn Survey.taken(self) -> List<Finding> { @findings.filter(found => found.is_taken()) }

// Counting the three stacks, the ground and what's been taken counts each basin exactly once.
pub proof fn every_basin_is_counted_once(survey: Survey) {
  claim every found in survey.findings {
    Mat.all.count(mat => found.is_on(mat))
      == if found.is_spilled() or found.is_taken() { 0 } else { 1 }
  }

  claim survey.findings.size
    == survey.stack(:near).size
      + survey.stack(:middle).size
      + survey.stack(:far).size
      + survey.spilled().size
      + survey.taken().size
}

spec fn taken_among(survey: Survey, first: Int) -> Int {
  survey.findings[..min(first, survey.findings.size)].count(found => found.is_taken())
}

// A later survey may have one more basin, which has only just landed.
pub proof fn as_many_are_taken(earlier: Survey, later: Survey, first: Int) {
  require 0 <= first <= later.findings.size
  require every i, found in later.findings {
    found.is_taken() == (earlier.findings.get(i) is some(was) and was.is_taken())
  }

  claim taken_among(later, first) == taken_among(earlier, first)

  if first > 0 { as_many_are_taken(earlier, later, first - 1) }
}

pub proof fn a_stack_more_is_taken(earlier: Survey, later: Survey, mat: Mat, first: Int) {
  require 0 <= first <= later.findings.size == earlier.findings.size
  require every i, was in earlier.findings {
    later.findings[i].is_taken() == (was.is_taken() or was.is_on(mat))
  }

  claim taken_among(later, first)
    == taken_among(earlier, first) + earlier.findings[..first].count(found => found.is_on(mat))

  if first > 0 { a_stack_more_is_taken(earlier, later, mat, first - 1) }
}

pub proof fn one_more_is_taken(earlier: Survey, later: Survey, position: Int, first: Int) {
  require 0 <= first <= later.findings.size == earlier.findings.size
  require earlier.findings.get(position) is some(found) and found.is_loose()
  require every i, was in earlier.findings {
    later.findings[i].place == if i == position { Place.taken } else { was.place }
  }

  claim taken_among(later, first)
    == taken_among(earlier, first) + if position < first { 1 } else { 0 }
  claim later.findings[..first].count(it => it.is_spilled())
    == earlier.findings[..first].count(it => it.is_spilled())

  if first > 0 { one_more_is_taken(earlier, later, position, first - 1) }
}

// The height of a stack in millimeters, which is that of its highest point.
pub fn Survey.height(self, mat: Mat) -> Int {
  claim every found in @findings {
    if found.is_on(mat) { found.top <= result }
  }

  claim result == 0 or any found in @findings { found.is_on(mat) and found.top == result }

  height_of(@stack(mat))
}

pub fn height_of(stack: [Finding]) -> Int {
  claim every found in stack { found.top <= result }
  claim result == 0 or any found in stack { found.top == result }

  var highest = 0
  for found in stack { highest = max(highest, found.top) }
  highest
}

fn top_of(basin: Basin) -> Int {
  ((basin.top() - stall.mat_level) * 10.0).round().to_int_clamped()
}

fn place_of(position: Int, basins: [Basin], mats: [Mat?]) -> Place {
  require mats.size == basins.size

  claim if result is :stacked(mat, _) { mats[position] == mat } else { mats[position] is none }
  claim (result == :taken) == (mats[position] is none and basins[position].is_taken)
  claim if result is :stacked(_, role) {
    if role is :nested(host) {
      find_host(position, basins, mats) == host
    } else {
      find_host(position, basins, mats) is none
    }
  }

  claim if result is :stacked(_, role) {
    (role == :lid) == is_lid(position, basins, mats)
      and (role == :base)
        == (mat_beneath(basins[position]) is not none and role is not :nested(_) | :lid)
  }

  mat = mats[position] else return if basins[position].is_taken { :taken } else { :spilled }
  if find_host(position, basins, mats) is some(host) { return :stacked(mat, :nested(host)) }
  if is_lid(position, basins, mats) { return :stacked(mat, :lid) }
  :stacked(mat, if mat_beneath(basins[position]) is none { :loose } else { :base })
}

fn is_lid(position: Int, basins: [Basin], mats: [Mat?]) -> Bool {
  require mats.size == basins.size

  claim result
    == any i, other in basins { mats[i] == mats[position] and basins[position].covers(other) }

  for i, other in basins {
    if mats[i] == mats[position] and basins[position].covers(other) { return true }
  }

  false
}

fn find_host(position: Int, basins: [Basin], mats: [Mat?]) -> Int? {
  require mats.size == basins.size

  claim if result is some(host) {
    0 <= host < basins.size
      and mats[host] == mats[position]
      and fits_in(basins[position], basins[host])
  }

  claim if sits_on_narrower(basins[position], basins) {
    result is none
  } else {
    result is not none or every i, host in basins {
      mats[i] != mats[position] or not fits_in(basins[position], host)
    }
  }

  basin = basins[position]
  if sits_on_narrower(basin, basins) { return none }
  for i, host in basins {
    if mats[i] == mats[position] and fits_in(basin, host) { return i }
  }

  none
}

// Such a basin wastes space, even if a wider one surrounds them both.
fn sits_on_narrower(basin: Basin, basins: [Basin]) -> Bool {
  claim result == any other in basins { other.width < basin.width and sits_on(basin, other) }

  basins.any(other => other.width < basin.width and sits_on(basin, other))
}

fn fits_in(inner: Basin, outer: Basin) -> Bool {
  claim result
    == (outer.width > inner.width
      and rests_on(inner, outer)
      and inner.is_inside(outer)
      and inner.is_same_way_up(outer)
      and not inner.is_upside_down()
      and not outer.is_upside_down())

  // A lid that's tipped up can hold a narrower basin on its lower wall, but that's no nest.
  if inner.is_upside_down() or outer.is_upside_down() { return false }
  inner.width < outer.width
    and inner.is_same_way_up(outer)
    and inner.is_inside(outer)
    and rests_on(inner, outer)
}
