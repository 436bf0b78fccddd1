// Puts the state of a game into words.
import ./game { Game, Trip }
import ./loads { Load, points, spill_cost }
import ./survey { Finding, Survey }

pub fn centimeters(millimeters: Int) -> Text { "{(F64(millimeters) / 10.0).to_fixed(1)} cm" }

pub fn in_points(amount: Int) -> Text { amount.with_noun("point", "points") }

// What a night's score is made of.
pub fn reckoning(loads: [Load], spilled: Int) -> Text {
  earned = loads.map(load => "{points(load.stack)}").join(" + ")
  count = loads.size.with_noun("load", "loads")
  carried = if loads.is_empty() { "No loads" } else { "{count}: {earned}" }
  if spilled == 0 { "{carried}." } else { "{carried}, less {spill_cost * spilled} for spills." }
}

pub fn commentary(game: Game) -> Text {
  match game.phase {
    :aiming | :picking_off | :ready => last_move(game)
    :flying => "Here it comes…"
    :lifting(mat, _) => "The porter tries the {mat.name} stack."
    :carrying(mat, _) => "The porter takes the {mat.name} stack away."
    :finished => "The stall is closed."
  }
}

fn last_move(game: Game) -> Text {
  if game.last_trip is some(trip) { return outcome(trip) }
  picked = game.last_pick_off else return last_toss(game)
  "She picked the loose {picked.width} off the {picked.mat.name} stack."
}

fn outcome(trip: Trip) -> Text {
  stack = "{trip.mat.name} stack"
  if trip.lift.load(trip.mat) is some(load) {
    return "He took the {stack}, for {in_points(points(load.stack))}."
  }

  fault = if trip.lift.verdict(trip.mat) == :too_tall { "is too tall" } else { "fell apart" }
  "The {stack} {fault}, so he left it."
}

fn last_toss(game: Game) -> Text {
  found = game.survey.findings.last() else return "Drag the three handles to aim, and then toss."
  is_too_tall = found.place is :stacked(mat, _) and game.survey.height(mat) > game.occasion.limit()
  warning = if is_too_tall { " That stack is too tall to carry." } else { "" }
  "The {found.width} {fate(found, game.survey)}.{warning}"
}

fn fate(found: Finding, survey: Survey) -> Text {
  match found.place {
    :spilled => "is spilled"
    :taken => "has been carried away"
    :stacked(mat, :base) => "sits on the {mat.name} mat"
    :stacked(_, :nested(host)) => "nests in the {survey.findings[host].width}"
    :stacked(_, :lid) => "makes a lid"
    :stacked(_, :loose) => "is loose, not nested"
  }
}
