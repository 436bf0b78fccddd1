// The loads, and the score, tally and stars that they come to.
part of game

// A load's basins, as they lay on its mat.
pub fn Game.basins_in(self, load: Load) -> List<Basin> {
  load.positions.map(i => @world.bodies[i].basin)
}

// The page, the report and the saved bests all take a night's score from here.
pub fn Game.score(self) -> Int {
  claim result
    == max(@loads.sum(load => loads.exact_points(load.stack)) - 2 * @survey.spilled().size, 0)

  loads.score(@loads, @survey.spilled().size)
}

pub fn Game.tally(self) -> Tally? {
  claim (result is none) == (@phase != :finished)
  claim if result is some(tally) {
    tally.total() == @basin_count() and tally == Tally(@loads, @survey)
  }

  // An evening's report counts just what the cards of the passed stacks list.
  claim if result is some(tally) and @occasion is :evening(_) {
    tally.carried == @listed(:near).size + @listed(:middle).size + @listed(:far).size
      and tally.nested == @nests_listed(:near) + @nests_listed(:middle) + @nests_listed(:far)
  }

  if @phase != :finished { return none }
  proof survey.every_basin_is_counted_once(@survey)
  Tally(@loads, @survey)
}

// The report and the saved scores both take the stars from here. Nights win none.
pub fn Game.stars(self) -> Stars? {
  claim (result is none) == (@phase != :finished or @occasion is :night(_))
  claim if result is some(stars) and @tally() is some(tally) and @occasion is :evening(day) {
    (stars >= 1) == (2 * tally.carried >= @basin_count())
      and (stars >= 2) == (tally.carried == @basin_count())
      and (stars == 3) == (tally.carried == @basin_count() and tally.nested >= day.nests_wanted)
  }

  // No star is won unless the porter passed a stack, and never two with a basin on the ground.
  claim if result is some(stars) and stars >= 1 {
    any mat: Mat { @verdict(mat) == :carried }
  }

  claim if result is some(stars) and stars >= 2 { @survey.spilled().is_empty() }

  :evening(day) = @occasion else return none
  @tally()?.stars(day.nests_wanted)
}

// Every basin that has landed is in exactly one stack or load, or is spilled, until it's picked
// off.
pub proof fn each_basin_has_one_place(game: Game) {
  claim every i, found in game.survey.findings {
    Mat.all.count(mat => found.is_on(mat)) + game.loads.count(load => load.positions.has(i))
      == if found.is_spilled() or game.picked_off.has(i) { 0 } else { 1 }
  }
}

// A load never changes.
pub spec fn keeps_loads(was: Game, now: Game) -> Bool {
  was.loads.size <= now.loads.size and every at, load in was.loads { now.loads[at] == load }
}

// A load is added exactly when a lift, on a trip or at the closing, has run to its end and passed.
pub spec fn loads_what_passed(was: Game, now: Game) -> Bool {
  :lifting(mat, ticks) = was.phase else return now.loads == was.loads
  if now.phase is :lifting(same, _) and same == mat { return now.loads == was.loads }
  set_down = was.next_world()
  lift = Lift {
    before: was.before_porter,
    picked_up: was.survey,
    after: Survey(set_down.basins()),
    limit: was.occasion.limit(),
  }

  ticks >= porter.lift_ticks
    and set_down.is_settled()
    and if lift.load(mat) is some(load) {
      now.loads == was.loads + [load]
    } else {
      now.loads == was.loads
    }
}

// The loads have as many basins and nests as the stacks that passed in these lifts.
spec fn are_what_passed(loads: [Load], lifts: Lifts) -> Bool {
  loads.sum(load => load.stack.size)
      == passed(lifts, :near).size + passed(lifts, :middle).size + passed(lifts, :far).size
    and loads.sum(load => load.nested())
      == nests_passed(lifts, :near) + nests_passed(lifts, :middle) + nests_passed(lifts, :far)
}

fn passed(lifts: Lifts, mat: Mat) -> List<Finding> { lifts.get(mat)?.load(mat)?.stack else [] }

fn nests_passed(lifts: Lifts, mat: Mat) -> Size {
  passed(lifts, mat).count(found => found.is_nested())
}

spec fn Game.listed(self, mat: Mat) -> [Finding] {
  if @verdict(mat) == :carried { @stack(mat) } else { [] }
}

spec fn Game.nests_listed(self, mat: Mat) -> Int { @listed(mat).count(found => found.is_nested()) }
