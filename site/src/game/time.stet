// Playing a move out, a tick at a time, and going on to whatever comes after it.
part of game

// A move is a toss, a pick-off, a lift or a carry. None lasts more ticks than this.
const longest_move = 20 * ticks_a_second

// This runs two clocks. A phase's `ticks` say where the porter's hands are, and `move_ticks`
// counts any move toward its limit. In a lift or a carry they agree, except in a night that was
// kept before there was a limit. There he has to go on from where he was, yet gets all 20 seconds.
pub fn Game.tick(edit self) -> Knock? {
  // Until a lift is over, the physics moves that stack's mat as the porter does.
  claim if old @phase is :lifting(mat, ticks) and ticks < porter.lift_ticks {
    @phase == :lifting(mat, ticks + 1)
      and identical((old self).hold(), porter.hold(mat, ticks))
      and identical(@world, ticked(old @world, (old self).hold()))
  }

  // A move is over only when the basins have settled by themselves, or its time is up.
  claim if old @phase.is_moving() and not is_same_move(old @phase, @phase) {
    ticked(old @world, (old self).hold()).is_settled() or old @move_ticks + 1 == longest_move
  }

  // Every tick counts toward its move's limit, and nobody is kept waiting for ever.
  claim terminates
  claim if old @phase.is_moving() {
    @move_ticks == (if is_same_move(old @phase, @phase) { old @move_ticks + 1 } else { 0 })
      and 0 <= longest_wait(self) < longest_wait(old self)
  }

  if not @phase.is_moving() { return none }
  knock = @world.tick(hold: @hold())
  if @move_ticks + 1 < longest_move { @move_ticks += 1 } else { @world.stop() }
  if @phase is :lifting(mat, ticks) { @phase = :lifting(mat, ticks + 1) }
  if @phase is :carrying(mat, ticks) {
    @phase = :carrying(mat, ticks + 1)
    if ticks < porter.carry_ticks { return knock }
  }

  if @world.is_settled() {
    @move_ticks = 0
    if @phase is :lifting(mat, _) { @end_lift(mat) } else { @end_move() }
  }

  knock
}

// Measures the stall after a toss, a pick-off or a carry.
fn Game.end_move(edit self) {
  require @phase is :flying | :picking_off | :carrying(_, _)
  require @world.is_settled() and @move_ticks == 0

  @survey = Survey(@world.basins())
  proof survey.as_many_are_taken(old @survey, @survey, @survey.findings.size)
  @phase = if @is_closing { next_lift(@survey, @lifts) } else { players_turn(@world, @order) }
}

fn players_turn(world: World, order: [DealtBasin]) -> Phase {
  if world.bodies.size == order.size { :ready } else { :aiming }
}

// A claim can't call a method that edits, so the claims call these two.
fn ticked(take world: World, hold: Hold?) -> World {
  _ = world.tick(hold: hold)
  world
}

fn stopped(take world: World) -> World {
  world.stop()
  world
}

// The world after one more tick of the move that's under way.
spec fn Game.next_world(self) -> World {
  moved = ticked(@world, @hold())
  if @move_ticks + 1 == longest_move { stopped(moved) } else { moved }
}

spec fn is_same_move(was: Phase, now: Phase) -> Bool {
  match was {
    :lifting(mat, _) => now is :lifting(same, _) and same == mat
    :carrying(mat, _) => now is :carrying(same, _) and same == mat
    else => now == was
  }
}

// The most ticks that can pass before it's the player's turn, or the report comes.
spec fn longest_wait(game: Game) -> Int {
  untried = Mat.all.count(mat => not game.lifts.has(mat))
  moves = match game.phase {
    :aiming | :ready | :finished => 0
    :flying | :picking_off => 1
    :lifting(_, _) => if game.is_closing { 2 * untried } else { 2 }
    :carrying(_, _) => if game.is_closing { 1 + 2 * untried } else { 1 }
  }

  moves * longest_move - game.move_ticks
}
