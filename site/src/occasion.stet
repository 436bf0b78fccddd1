// What a game is played on, and the rules that differ from one to another.
import json { Json }
import ./evening { Day }
import ./night { Night }
import ./toss { DealtBasin }

pub type Occasion = evening(Day) | night(Night)
pub Occasion is Json

// The tallest stack that the porter takes, in millimeters.
pub fn Occasion.limit(self) -> Int {
  match self {
    :evening(day) => day.limit
    :night(_) => 260
  }
}

pub fn Occasion.is_dusk(self) -> Bool {
  match self {
    :evening(day) => day.is_dusk
    :night(_) => true
  }
}

// How often the porter can be sent for a stack, before he's called for them all.
pub fn Occasion.trips(self) -> Size {
  match self {
    :evening(_) => 0
    :night(_) => 4
  }
}

// How many loose basins the helper can pick off.
pub fn Occasion.pick_offs(self) -> Size {
  match self {
    :evening(_) => 0
    :night(_) => 2
  }
}

// Only Sunday's order depends on the seed.
pub fn Occasion.order(self, seed: Int) -> List<DealtBasin> {
  claim not result.is_empty()
  claim if self is :night(_) { result.size == 24 }

  match self {
    :evening(day) => day.order(seed)
    :night(number) => night.deal(number)
  }
}
