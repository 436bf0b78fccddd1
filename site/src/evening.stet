// The week's seven evenings, and the basins that come to hand on each.
import json { Json }
import random
import ./basin { Width }
import ./toss { DealtBasin }

// `limit` is the tallest stack that the porter takes, in millimeters. At dusk, the guide shows how
// a basin will turn for only the first part of its flight.
pub table Day | label: Str  | title: Str         | limit: Int | nests_wanted: Int | is_dusk: Bool {
  monday      | "Monday"    | "Small into large" | 380        | 3                 | false
  tuesday     | "Tuesday"   | "Any way up"       | 320        | 4                 | false
  wednesday   | "Wednesday" | "All three mats"   | 260        | 5                 | false
  thursday    | "Thursday"  | "Put a lid on it"  | 260        | 3                 | false
  friday      | "Friday"    | "By lamplight"     | 260        | 5                 | true
  saturday    | "Saturday"  | "The whole dozen"  | 260        | 8                 | true
  sunday      | "Sunday"    | "Lucky dip"        | 260        | 6                 | true
}

pub Day is Json

pub table hint(day: Day) -> Str {
  :monday    => "A basin nests only in a wider one. When a big one comes late, start another mat."
  :tuesday   => "They come to hand at every angle. Add spin until the last outline lands upright."
  :wednesday => "Put each one in the snuggest stack that takes it, and keep the roomy ones free."
  :thursday  => "One is too big for every stack. Flip it over a small stack as a lid, and it will hold."
  :friday    => "The light is going, and the outlines fade partway. Judge the rest of the turn by eye."
  :saturday  => "Every size on the stall, and one of them will have to be a lid."
  :sunday    => "A new order every time. Three stacks are always enough, if you choose well."
}

pub fn Day.next(self) -> Day? { Day.all.get(Int(self) + 1) }

// Only Sunday's order depends on the seed.
pub fn Day.order(self, seed: Int) -> List<DealtBasin> {
  claim not result.is_empty()

  match self {
    :monday => fixed_order([60, 44, 68, 32, 52], [0, 0, 0, 0, 0])
    :tuesday => fixed_order([56, 40, 64, 48, 28, 36], [-70, 90, 180, -120, 180, 60])
    :wednesday =>
      fixed_order([48, 60, 36, 68, 52, 28, 56, 40], [0, 180, -60, 45, -90, 150, 0, -135])
    :thursday => fixed_order([40, 52, 28, 60, 44, 68, 48], [30, -90, 180, 0, 120, 0, -45])
    :friday => fixed_order([64, 44, 56, 32, 68, 48, 24, 52], [0, -45, 90, 180, -90, 45, -135, 180])
    :saturday => fixed_order(
      [44, 56, 32, 64, 48, 24, 60, 40, 68, 52, 28, 36],
      [-90, 0, 135, 180, -45, 90, -135, 45, 0, 180, -60, 120],
    )
    :sunday => lucky_dip(seed)
  }
}

fn fixed_order(widths: [Width], tilts: [Int]) -> List<DealtBasin> {
  List.filled_by(widths.size, i => DealtBasin { width: widths[i], tilt: tilts[i] })
}

pub const all_widths: List<Width> = [24, 28, 32, 36, 40, 44, 48, 52, 56, 60, 64, 68]

// Three nests of three are shuffled together, each still in order from widest to narrowest.
fn lucky_dip(seed: Int) -> List<DealtBasin> {
  var rng = random.new(seed), widths = copy all_widths, turns = [0, 0, 0, 1, 1, 1, 2, 2, 2]
  rng.shuffle(edit widths)
  rng.shuffle(edit turns)
  var nests = List.filled_by(3, i => widths[3 * i..3 * i + 3].sorted())
  var order = List<DealtBasin>()
  for turn in turns {
    width = nests[turn].pop() else panic("each nest has three turns")
    order.push(DealtBasin { width, tilt: lucky_tilt(edit rng) })
  }

  order
}

pub fn lucky_tilt(edit rng: random.Rng) -> Int { 45 * rng.below(8) - 135 }
