// The porter's lifts and verdicts, on a trip and at the closing.
part of game

// The one stack that he was sent for, and how it fared.
pub data Trip { mat: Mat, lift: Lift }
pub Trip is Json

pub fn Game.can_send(self, mat: Mat) -> Bool {
  @phase.is_players_turn() and @trips_left > 0 and not @survey.stack(mat).is_empty()
}

// Sends the porter on a trip, to try just this mat's stack.
pub fn Game.send_porter(edit self, mat: Mat) {
  claim if (old self).can_send(mat) {
    @phase == :lifting(mat, 0) and @trips_left == old @trips_left - 1 and not @is_closing
  } else {
    identical(self, old self)
  }

  if not @can_send(mat) { return }
  @trips_left -= 1
  @last_trip = none
  @last_pick_off = none
  @before_porter = @survey
  @phase = :lifting(mat, 0)
}

// Does nothing until every basin has been tossed.
pub fn Game.call_porter(edit self) {
  claim if old @phase == :ready { @is_closing }

  if @phase != :ready { return }
  @is_closing = true
  @last_trip = none
  @before_porter = @survey
  @phase = next_lift(@survey, @lifts)
}

fn next_lift(survey: Survey, lifts: Lifts) -> Phase {
  next = Mat.all.first_where(mat => not lifts.has(mat) and not survey.stack(mat).is_empty())
  if next is some(mat) { :lifting(mat, 0) } else { :finished }
}

pub fn Game.hold(self) -> Hold? {
  :lifting(mat, ticks) = @phase else return none
  if ticks < porter.lift_ticks { porter.hold(mat, ticks) } else { none }
}

// He has set the stack down, and it has settled. He carries it away if it passes.
fn Game.end_lift(edit self, mat: Mat) {
  require @phase is :lifting(lifted, _) and lifted == mat
  require @world.is_settled() and @move_ticks == 0

  lift = @measure_lift()
  @survey = lift.after
  proof survey.as_many_are_taken(old @survey, @survey, @survey.findings.size)
  if @is_closing { @lifts[mat] = lift } else { @last_trip = Trip { mat, lift } }
  if lift.load(mat) is some(load) {
    take_away(edit @world, edit @survey, load.positions)
    proof survey.a_stack_more_is_taken(old @survey, @survey, mat, @survey.findings.size)
    @loads.push(load)
    @phase = :carrying(mat, 0)
  } else {
    @phase = if @is_closing { next_lift(@survey, @lifts) } else { players_turn(@world, @order) }
  }
}

// All through a lift, the survey is still that of the stall as he picked the stack up.
fn Game.measure_lift(self) -> Lift {
  Lift {
    before: @before_porter,
    picked_up: @survey,
    after: Survey(@world.basins()),
    limit: @occasion.limit(),
  }
}

// It's none until the porter has been called, and has had his say on this mat.
pub fn Game.verdict(self, mat: Mat) -> Verdict? {
  claim (result is none) == (@phase != :finished and not @lifts.has(mat))
  claim if @lifts.get(mat) is some(lift) { result == lift.verdict(mat) }

  // Only a stack that he lifted is carried, or found too tall.
  claim if result is some(verdict) and not @lifts.has(mat) {
    verdict is :empty | :fell_apart and @survey.stack(mat).is_empty()
  }

  if @lifts.get(mat) is some(lift) { return lift.verdict(mat) }
  if @phase != :finished { return none }

  // He had nothing to lift here, but he may have knocked it all off while he lifted another.
  if @before_porter.stack(mat).is_empty() { :empty } else { :fell_apart }
}

// The stack that he passed on this mat at the closing, or else the one that's on it.
pub fn Game.stack(self, mat: Mat) -> List<Finding> {
  if @lifts.get(mat)?.load(mat) is some(load) { load.stack } else { @survey.stack(mat) }
}

// That stack's height, in millimeters.
pub fn Game.height(self, mat: Mat) -> Int { height_of(@stack(mat)) }

// What's on a mat whose stack went at the closing. He lifts no mat twice then, so it stays there.
pub fn Game.left_behind(self, mat: Mat) -> List<Finding> {
  if @verdict(mat) == :carried { @survey.stack(mat) } else { [] }
}

// Each time that he comes, other than to close, spends a trip and lets him lift just one stack.
pub spec fn counts_trips(was: Game, now: Game) -> Bool {
  is_on_trip = now.phase.has_porter_come() and not now.is_closing
  if is_on_trip and not was.phase.has_porter_come() {
    now.trips_left == was.trips_left - 1
  } else {
    now.trips_left == was.trips_left
      and if is_on_trip and now.phase is :lifting(mat, ticks) {
        was.phase is :lifting(same, before) and same == mat and before <= ticks
      }
  }
}

pub spec fn remembers_arrival(was: Game, now: Game) -> Bool {
  if was.phase.has_porter_come() {
    now.is_closing == was.is_closing and now.before_porter == was.before_porter
  } else {
    if now.phase.has_porter_come() {
      now.before_porter == was.survey
        and if now.is_closing { was.phase == :ready } else { was.phase.is_players_turn() }
    }
  }
}

// A lift starts at its beginning and moves on a tick at a time, keeping the survey from its start.
pub spec fn lifts_in_full(was: Game, now: Game) -> Bool {
  if now.phase is :lifting(mat, ticks) and ticks != 0 {
    was.phase is :lifting(same, before)
      and same == mat
      and before <= ticks <= before + 1
      and now.survey == was.survey
  }
}

// A stack is judged only once its lift has run to the end, and everything has settled again.
pub spec fn judges_when_set_down(was: Game, now: Game) -> Bool {
  every mat, lift in now.lifts {
    was.lifts.get(mat) == lift
      or (was.phase is :lifting(lifted, ticks)
        and lifted == mat
        and ticks >= porter.lift_ticks
        and lift.picked_up == was.survey
        and was.next_world().is_settled()
        and lift.after == Survey(was.next_world().basins()))
  }
}

pub spec fn keeps_verdicts(was: Game, now: Game) -> Bool {
  every mat: Mat {
    was.verdict(mat) is none or now.verdict(mat) == was.verdict(mat)
  }
}

// Once he has passed a stack, nothing changes its basins, their nests or its height.
pub spec fn keeps_what_passed(was: Game, now: Game) -> Bool {
  every mat: Mat {
    if was.verdict(mat) == :carried {
      now.stack(mat) == was.stack(mat) and now.height(mat) == was.height(mat)
    }
  }
}
