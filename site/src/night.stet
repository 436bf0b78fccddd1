// The market's numbered nights, and the basins that come to hand on each.
import random
import ./basin { Width }
import ./evening { all_widths, lucky_tilt }
import ./toss { DealtBasin }

pub const last_night = 999

pub type Night = Int where 1 <= it <= last_night, "Choose a night from 1 to 999."

const first_night: List<Width> = [
  60, 44, 32, 68, 52, 52, 36, 24, 64, 40, 56, 28, 68, 48, 60, 36, 44, 64, 28, 56, 32, 48, 40, 24,
]

// Best scores are kept by number, so a night's deal must never change.
pub fn deal(night: Night) -> List<DealtBasin> {
  claim result.size == 24

  if night == 1 { return first_night.map(width => DealtBasin { width }) }
  var rng = random.new(night), widths = all_widths + all_widths, order = List<DealtBasin>()
  rng.shuffle(edit widths)
  for width in widths { order.push(DealtBasin { width, tilt: lucky_tilt(edit rng) }) }
  order
}
