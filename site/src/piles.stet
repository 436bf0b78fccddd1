// Works out which stack each basin is in, from what it rests on. It knows nothing about shapes.
import ./stall { Mat }

// `mat` is the one that a basin rests on, if any, and `x` is its center. `supports` are the basins
// that it rests on, by their positions in the list.
pub data Footing { x: F64, mat: Mat?, supports: List<Int> }

// `turn` is when its stack was decided, so a chain of earlier and earlier turns has to end on a
// mat. Wedged basins can hold each other up in a ring. They're tangled, and so is all that lies on
// them.
pub data Placing { mat: Mat?, turn: Int, is_tangled: Bool }

pub fn place(footings: [Footing]) -> List<Placing> {
  proved require every footing in footings { footing.is_among(footings.size) }

  claim terminates
  claim never panics
  claim result.size == footings.size
  claim are_held_up(footings, result)
    and are_nearest(footings, result)
    and are_in_rings(footings, result)

  // Nothing that rests on a stack is left out.
  claim every i, footing in footings {
    if result[i].mat is none { footing.supports.all(j => result[j].mat is none) }
  }

  var turn = 0
  var placings = footings.map(it => Placing { mat: it.mat, turn: 0, is_tangled: it.mat is none })

  // A basin waits for all that it rests on, so that it can choose among their stacks.
  while next_untangled(footings, placings) is some(i) {
    invariant placings.size == footings.size and every placing in placings { placing.turn <= turn }
    invariant every placing in placings {
      if placing.is_tangled { placing.mat is none }
    }

    invariant are_held_up(footings, placings) and are_nearest(footings, placings)
    invariant turn + placings.count(placing => placing.is_tangled) <= footings.size
    decreases placings.count(placing => placing.is_tangled)

    turn += 1
    placings[i] = Placing { mat: nearest_stack(footings[i], placings), turn, is_tangled: false }
  }

  // In a ring each would wait for ever, so one has to go first.
  while next_tangled(footings, placings) is some(i) {
    invariant placings.size == footings.size and every placing in placings { placing.turn <= turn }
    invariant turn + placings.count(placing => placing.mat is none) <= 2 * footings.size
    decreases placings.count(placing => placing.mat is none)

    turn += 1
    placings[i] = Placing { mat: nearest_stack(footings[i], placings), turn, is_tangled: true }
  }

  placings
}

pub fn Footing.is_among(self, count: Int) -> Bool { @supports.all(j => 0 <= j < count) }

// A basin in a stack is on that mat, or else on a basin that joined the same stack before it did.
spec fn are_held_up(footings: [Footing], placings: [Placing]) -> Bool {
  every i, footing in footings {
    if footing.mat is not none {
      placings[i].mat == footing.mat and not placings[i].is_tangled
    } else {
      placings[i].mat is none or any j in footing.supports {
        placings[j].mat == placings[i].mat and placings[j].turn < placings[i].turn
      }
    }
  }
}

// Unless a basin is on a mat or tangled, nothing under it is tangled, or in a nearer stack.
spec fn are_nearest(footings: [Footing], placings: [Placing]) -> Bool {
  every i, footing in footings {
    if footing.mat is none and not placings[i].is_tangled {
      every j in footing.supports {
        not placings[j].is_tangled and is_no_farther(placings[i].mat, placings[j].mat, footing.x)
      }
    }
  }
}

// Each tangled basin rests on another, so following them down has to go round a ring.
spec fn are_in_rings(footings: [Footing], placings: [Placing]) -> Bool {
  every i, footing in footings {
    if placings[i].is_tangled { footing.supports.any(j => placings[j].is_tangled) }
  }
}

spec fn is_no_farther(chosen: Mat?, other: Mat?, x: F64) -> Bool {
  if other is some(rival) {
    chosen is some(mat) and not (rival.distance(x) < mat.distance(x))
  }
}

fn next_untangled(footings: [Footing], placings: [Placing]) -> Int? {
  require placings.size == footings.size
  require every footing in footings { footing.is_among(footings.size) }

  claim if result is some(i) {
    0 <= i < footings.size
      and placings[i].is_tangled
      and footings[i].supports.all(j => not placings[j].is_tangled)
  } else {
    are_in_rings(footings, placings)
  }

  for i, footing in footings {
    if placings[i].is_tangled and not footing.supports.any(j => placings[j].is_tangled) { return i }
  }

  none
}

// A basin can go once no nearer stack could turn out to hold it up. If they're all waiting for one,
// the same stack has to win each time, and that's the middle one since it's beside both others.
fn next_tangled(footings: [Footing], placings: [Placing]) -> Int? {
  require placings.size == footings.size
  require every footing in footings { footing.is_among(footings.size) }

  claim if result is some(i) {
    0 <= i < footings.size
      and placings[i].mat is none
      and footings[i].supports.any(j => placings[j].mat is not none)
  } else {
    every i, footing in footings {
      if placings[i].mat is none { footing.supports.all(j => placings[j].mat is none) }
    }
  }

  var next: Int? = none
  for i, footing in footings {
    if placings[i].mat is not none { continue }
    mat = nearest_stack(footing, placings) else continue
    if mat == stall.nearest(possible_stacks(footing, footings, placings), footing.x) { return i }
    if next is none or mat == :middle { next = i }
  }

  next
}

// The stacks that hold a basin up, directly or by way of basins that aren't in one yet.
fn possible_stacks(footing: Footing, footings: [Footing], placings: [Placing]) -> List<Mat> {
  require placings.size == footings.size and footing.is_among(footings.size)
  require every other in footings { other.is_among(footings.size) }

  var beneath = Set.of(footing.supports)
  for _ in footings {
    invariant every i in beneath { 0 <= i < footings.size }

    for j, lower in footings {
      invariant every i in beneath { 0 <= i < footings.size }

      if not beneath.has(j) or placings[j].mat is not none { continue }
      for support in lower.supports {
        invariant every i in beneath { 0 <= i < footings.size }

        beneath.add(support)
      }
    }
  }

  Mat.all.filter(mat => beneath.any(j => placings[j].mat == mat))
}

fn nearest_stack(footing: Footing, placings: [Placing]) -> Mat? {
  require footing.is_among(placings.size)

  claim result is none or any j in footing.supports { placings[j].mat == result }
  claim every j in footing.supports { is_no_farther(result, placings[j].mat, footing.x) }

  stall.nearest(Mat.all.filter(mat => footing.supports.any(j => placings[j].mat == mat)), footing.x)
}
