// One evening or night at the stall, from the first toss to the porter's report.
import json { Json }
import ./basin { Basin, Width }
import ./loads { Load }
import ./occasion { Occasion }
import ./porter
import ./solver { ticks_a_second }
import ./stall { Mat }
import ./support
import ./survey { Finding, Survey, height_of }
import ./toss { Aim, DealtBasin }
import ./verdict { Lift, Lifts, Stars, Tally, Verdict }
import ./world { Hold, Knock, World }

// A move is a toss, a pick-off, a lift or a carry. None lasts more ticks than this.
const longest_move = 20 * ticks_a_second

// In `ready`, every basin has been tossed and the porter hasn't been called yet. In `picking_off`,
// one has just been taken off its stack, and whatever it held is coming to rest.
pub type Phase =
  | aiming
  | flying
  | picking_off
  | ready
  | lifting(mat: Mat, ticks: Size)
  | carrying(mat: Mat, ticks: Size)
  | finished

pub Phase is Json { picking_off as "settling" }

pub fn Phase.is_moving(self) -> Bool {
  self is :flying | :picking_off | :lifting(_, _) | :carrying(_, _)
}

pub fn Phase.is_players_turn(self) -> Bool { self is :aiming | :ready }

fn Phase.has_porter_come(self) -> Bool { self is :lifting(_, _) | :carrying(_, _) | :finished }

// The one stack that he was sent for, and how it fared.
pub data Trip { mat: Mat, lift: Lift }
pub Trip is Json

// A loose basin that the helper took back into her hand, and the stack that it was in.
pub data PickOff { width: Width, mat: Mat }
pub PickOff is Json

pub type Game {
  pub readonly occasion: Occasion,
  // The basin of each toss so far, and then those that are waiting. A basin's position is the same
  // here, in the world and in the survey, and once it's been tossed that never changes.
  pub readonly order: List<DealtBasin>,
  pub readonly phase: Phase,
  // How long the move that's under way has lasted.
  move_ticks: Size = 0,
  pub readonly world: World,
  // The stall as it was when everything last stood still.
  pub readonly survey: Survey,
  // What he has carried away, in the order that he took it.
  pub readonly loads: List<Load>,
  pub readonly trips_left: Size,
  // The positions that pick-offs left empty. Each of those basins comes again at a later one.
  pub readonly picked_off: List<Int> = [],
  // It's more than `picked_off` has if an earlier build, which closed the gaps, made some of them.
  pick_offs_made: Size = 0,
  // These two are forgotten at the player's next move.
  pub readonly last_trip: Trip?,
  pub readonly last_pick_off: PickOff? = none,
  // Whether he has been called for every stack, and not just sent on a trip.
  pub readonly is_closing: Bool,
  // The stall as it was when he last came.
  before_porter: Survey,
  // His lifts since he was called.
  lifts: Lifts,
}
  // No basin is lost, made up or tossed out of turn.
  claim @world.bodies.size <= @order.size and not @order.is_empty()
  claim every i, body in @world.bodies { body.basin.width == @order[i].width }
  claim if @phase == :ready or @is_closing { @world.bodies.size == @order.size }
  claim @survey.findings.size == @world.bodies.size - (if @phase == :flying { 1 } else { 0 })
  claim every pub method {
    @occasion == old @occasion and has_same_basins(old self, self)
  }
  claim every pub method except [pick_off] {
    @order == old @order
      and @picked_off == old @picked_off
      and @pick_offs_made == old @pick_offs_made
  }
  claim @picked_off.size <= @pick_offs_made <= @occasion.pick_offs()
  claim if @phase is :aiming | :picking_off { @world.bodies.size < @order.size }
  // No move outlasts the limit, and each has all of that time.
  claim @move_ticks < longest_move and (@phase.is_moving() or @move_ticks == 0)
  claim if @phase is :lifting(_, ticks) | :carrying(_, ticks) { @move_ticks <= ticks }
  // Whenever the player is asked to act, or told the result, the figures are those of the basins as
  // they've settled.
  claim @phase.is_moving() or (@world.is_settled() and @survey == Survey(@world.basins()))
  claim @trips_left <= @occasion.trips()
  claim every pub method { counts_trips(old self, self) }
  // Once he's called, the porter lifts each stack once, and goes on until none is left untried.
  claim if @is_closing { @phase.has_porter_come() } else { @lifts.is_empty() }
  claim if @phase is :lifting(mat, _) { not @lifts.has(mat) and not @survey.stack(mat).is_empty() }
  claim if @phase == :finished {
    @is_closing and every mat in Mat.all { @lifts.has(mat) or @survey.stack(mat).is_empty() }
  }
  // A basin has left the stall exactly when it was picked off, or is in just one load.
  claim every i, found in @survey.findings { found.is_taken() == @world.bodies[i].basin.is_taken }
  // allow(slow-guard): a game has at most 24 basins.
  claim every i, body in @world.bodies {
    @loads.count(load => load.positions.has(i)) + @picked_off.count(it => it == i)
      == if body.basin.is_taken { 1 } else { 0 }
  }
  claim @picked_off.all(i => 0 <= i < @survey.findings.size)
  claim every load in @loads { load.positions.all(i => 0 <= i < @survey.findings.size) }
  claim @loads.sum(load => load.stack.size) + @picked_off.size == @survey.taken().size
  claim every load in @loads { load.stack.size == load.positions.size > 0 }
  claim every pub method {
    keeps_loads(old self, self) and loads_what_passed(old self, self)
  }
  // An evening has no trips, so its loads are those of the closing.
  claim if @occasion is :evening(_) {
    @is_closing == @phase.has_porter_come()
      and @loads.sum(load => load.stack.size)
        == passed(@lifts, :near).size + passed(@lifts, :middle).size + passed(@lifts, :far).size
      and @loads.sum(load => load.nested())
        == nests_passed(@lifts, :near) + nests_passed(@lifts, :middle) + nests_passed(@lifts, :far)
  }
  // He never carries off a basin that had a mat through it.
  // allow(slow-guard): a game has at most two pick-offs.
  claim every i, body in @world.bodies {
    if body.basin.is_taken and not @picked_off.has(i) { not support.is_pierced(body.basin) }
  }
  // Each stack is compared with the stall as he found it, and held to the game's limit.
  claim every _, lift in @lifts {
    lift.before == @before_porter and lift.limit == @occasion.limit()
  }
  claim every _, lift in @lifts { lift.picked_up.findings.size == @order.size }
  // Whatever leaned on the last stack has settled before he lifts the next.
  claim if @phase is :lifting(_, 0) { @world.is_settled() and @survey == Survey(@world.basins()) }
  claim every pub method { remembers_arrival(old self, self) }
  claim every pub method {
    lifts_in_full(old self, self) and judges_when_set_down(old self, self)
  }
  // Nothing that the porter has said is ever taken back.
  claim every pub method {
    every mat: Mat {
      (old self).verdict(mat) is none or @verdict(mat) == (old self).verdict(mat)
    }
  }
  claim every pub method { keeps_what_passed(old self, self) }
  claim every pub method {
    if old @phase == :finished { identical(self, old self) }
  }

// A game that's read back is tested against the claims above, so it can't break them either.
pub Game is Json

// Between the stall, the loads and the queue, there are as many of each width as there were.
pub spec fn has_same_basins(was: Game, now: Game) -> Bool {
  was.basin_count() == now.basin_count()
    and every width: Width { was.count_of(width) == now.count_of(width) }
}

spec fn Game.count_of(self, width: Width) -> Int {
  @order.count(dealt => dealt.width == width) - @picked_off.count(i => @order[i].width == width)
}

// A load never changes.
pub spec fn keeps_loads(was: Game, now: Game) -> Bool {
  was.loads.size <= now.loads.size and every at, load in was.loads { now.loads[at] == load }
}

// Once he has passed a stack, nothing changes its basins, their nests or its height.
spec fn keeps_what_passed(was: Game, now: Game) -> Bool {
  every mat: Mat {
    if was.verdict(mat) == :carried {
      now.stack(mat) == was.stack(mat) and now.height(mat) == was.height(mat)
    }
  }
}

spec fn remembers_arrival(was: Game, now: Game) -> Bool {
  if was.phase.has_porter_come() {
    now.is_closing == was.is_closing and now.before_porter == was.before_porter
  } else {
    if now.phase.has_porter_come() {
      now.before_porter == was.survey
        and if now.is_closing { was.phase == :ready } else { was.phase.is_players_turn() }
    }
  }
}

// Each time that he comes, other than to close, spends a trip and lets him lift just one stack.
spec fn counts_trips(was: Game, now: Game) -> Bool {
  is_on_trip = now.phase.has_porter_come() and not now.is_closing
  if is_on_trip and not was.phase.has_porter_come() {
    now.trips_left == was.trips_left - 1
  } else {
    now.trips_left == was.trips_left
      and if is_on_trip and now.phase is :lifting(mat, ticks) {
        was.phase is :lifting(same, before) and same == mat and before <= ticks
      }
  }
}

// A load is added exactly when a lift, on a trip or at the closing, has run to its end and passed.
spec fn loads_what_passed(was: Game, now: Game) -> Bool {
  :lifting(mat, ticks) = was.phase else return now.loads == was.loads
  if now.phase is :lifting(same, _) and same == mat { return now.loads == was.loads }
  set_down = was.next_world()
  lift = Lift {
    before: was.before_porter,
    picked_up: was.survey,
    after: Survey(set_down.basins()),
    limit: was.occasion.limit(),
  }

  ticks >= porter.lift_ticks
    and set_down.is_settled()
    and if lift.load(mat) is some(load) {
      now.loads == was.loads + [load]
    } else {
      now.loads == was.loads
    }
}

// A lift starts at its beginning and moves on a tick at a time, keeping the survey from its start.
spec fn lifts_in_full(was: Game, now: Game) -> Bool {
  if now.phase is :lifting(mat, ticks) and ticks != 0 {
    was.phase is :lifting(same, before)
      and same == mat
      and before <= ticks <= before + 1
      and now.survey == was.survey
  }
}

// A stack is judged only once its lift has run to the end, and everything has settled again.
spec fn judges_when_set_down(was: Game, now: Game) -> Bool {
  every mat, lift in now.lifts {
    was.lifts.get(mat) == lift
      or (was.phase is :lifting(lifted, ticks)
        and lifted == mat
        and ticks >= porter.lift_ticks
        and lift.picked_up == was.survey
        and was.next_world().is_settled()
        and lift.after == Survey(was.next_world().basins()))
  }
}

spec fn is_same_move(was: Phase, now: Phase) -> Bool {
  match was {
    :lifting(mat, _) => now is :lifting(same, _) and same == mat
    :carrying(mat, _) => now is :carrying(same, _) and same == mat
    else => now == was
  }
}

// The most ticks that can pass before it's the player's turn, or the report comes.
spec fn longest_wait(game: Game) -> Int {
  untried = Mat.all.count(mat => not game.lifts.has(mat))
  moves = match game.phase {
    :aiming | :ready | :finished => 0
    :flying | :picking_off => 1
    :lifting(_, _) => if game.is_closing { 2 * untried } else { 2 }
    :carrying(_, _) => if game.is_closing { 1 + 2 * untried } else { 1 }
  }

  moves * longest_move - game.move_ticks
}

pub fn Game.new(occasion: Occasion, seed: Int) -> Game {
  claim if occasion is :night(_) { result.basin_count() == 24 and result.pick_offs_left() == 2 }

  world = World()
  survey = Survey(world.basins())
  Game {
    occasion,
    order: occasion.order(seed),
    phase: :aiming,
    world,
    survey,
    loads: [],
    trips_left: occasion.trips(),
    last_trip: none,
    is_closing: false,
    before_porter: survey,
    lifts: Map(),
  }
}

// How many basins the game has. One that's been picked off comes twice in the order.
pub fn Game.basin_count(self) -> Int { @order.size - @picked_off.size }

// The basins that haven't been tossed, starting with the one in hand.
pub fn Game.waiting(self) -> [DealtBasin] { @order[@world.bodies.size..] }

pub fn Game.in_hand(self) -> DealtBasin? {
  if @phase is :aiming | :picking_off { @order.get(@world.bodies.size) } else { none }
}

// Does nothing unless a basin is in hand, and the stall is still.
pub fn Game.toss(edit self, aim: Aim) {
  claim if old @phase == :aiming { @waiting() == (old self).waiting()[1..] }

  if @phase != :aiming { return }
  dealt = @in_hand() else return
  @phase = :flying
  @last_trip = none
  @last_pick_off = none
  @world.add(toss.launch(dealt, aim))
}

pub fn Game.pick_offs_left(self) -> Size {
  claim result == if @occasion is :night(_) { 2 - @pick_offs_made } else { 0 }

  @occasion.pick_offs() - @pick_offs_made
}

pub fn Game.can_pick_off(self, position: Int) -> Bool {
  claim result
    == (@phase is :aiming | :ready
      and @occasion is :night(_)
      and @pick_offs_made < 2
      and @survey.findings.get(position)?.place is some(:stacked(_, :loose)))

  // Nothing is ever taken back out of a load.
  claim if result { not @loads.any(load => load.positions.has(position)) }

  @phase.is_players_turn()
    and @pick_offs_left() > 0
    and @survey.findings.get(position) is some(found)
    and found.is_loose()
}

// Takes a loose basin off its stack, and puts it upright in her hand, ahead of the one she held.
pub fn Game.pick_off(edit self, position: Int) {
  claim if (old self).can_pick_off(position) {
    @phase == :picking_off
      and @pick_offs_made == old @pick_offs_made + 1
      and @waiting()
        == [DealtBasin { width: (old @world).bodies[position].basin.width, tilt: 0 }]
          + (old self).waiting()
      and @picked_off == old @picked_off + [position]
      and @world.bodies.size == old @world.bodies.size
      and @world.bodies[position].basin.is_taken
  } else {
    identical(self, old self)
  }

  claim every i, body in old @world.bodies { i == position or identical(@world.bodies[i], body) }
  claim @loads == old @loads
  claim @trips_left == old @trips_left and @score() == (old self).score()

  if not @can_pick_off(position) { return }
  :stacked(mat, _) = @survey.findings[position].place else panic("a loose basin is in a stack")
  width = @order[position].width
  @world.take_away([position])
  @survey = @survey.without([position])
  proof survey.one_more_is_taken(old @survey, @survey, position, @survey.findings.size)
  prove @survey.spilled().size == (old @survey).spilled().size
  @order.insert(@world.bodies.size, DealtBasin { width })
  @picked_off.push(position)
  @pick_offs_made += 1
  @last_trip = none
  @last_pick_off = PickOff { width, mat }
  @phase = :picking_off
}

pub fn Game.can_send(self, mat: Mat) -> Bool {
  @phase.is_players_turn() and @trips_left > 0 and not @survey.stack(mat).is_empty()
}

// Sends the porter on a trip, to try just this mat's stack.
pub fn Game.send_porter(edit self, mat: Mat) {
  claim if (old self).can_send(mat) {
    @phase == :lifting(mat, 0) and @trips_left == old @trips_left - 1 and not @is_closing
  } else {
    identical(self, old self)
  }

  if not @can_send(mat) { return }
  @trips_left -= 1
  @last_trip = none
  @last_pick_off = none
  @before_porter = @survey
  @phase = :lifting(mat, 0)
}

// Does nothing until every basin has been tossed.
pub fn Game.call_porter(edit self) {
  claim if old @phase == :ready { @is_closing }

  if @phase != :ready { return }
  @is_closing = true
  @last_trip = none
  @before_porter = @survey
  @phase = next_lift(@survey, @lifts)
}

pub fn Game.hold(self) -> Hold? {
  :lifting(mat, ticks) = @phase else return none
  if ticks < porter.lift_ticks { porter.hold(mat, ticks) } else { none }
}

pub fn Game.tick(edit self) -> Knock? {
  // Until a lift is over, the physics moves that stack's mat as the porter does.
  claim if old @phase is :lifting(mat, ticks) and ticks < porter.lift_ticks {
    @phase == :lifting(mat, ticks + 1)
      and identical((old self).hold(), porter.hold(mat, ticks))
      and identical(@world, ticked(old @world, (old self).hold()))
  }

  // A move is over only when the basins have settled by themselves, or its time is up.
  claim if old @phase.is_moving() and not is_same_move(old @phase, @phase) {
    ticked(old @world, (old self).hold()).is_settled() or old @move_ticks + 1 == longest_move
  }

  // Every tick counts toward its move's limit, and nobody is kept waiting for ever.
  claim terminates
  claim if old @phase.is_moving() {
    @move_ticks == (if is_same_move(old @phase, @phase) { old @move_ticks + 1 } else { 0 })
      and 0 <= longest_wait(self) < longest_wait(old self)
  }

  if not @phase.is_moving() { return none }
  knock = @world.tick(hold: @hold())
  if @move_ticks + 1 < longest_move { @move_ticks += 1 } else { @world.stop() }
  if @phase is :lifting(mat, ticks) { @phase = :lifting(mat, ticks + 1) }
  if @phase is :carrying(mat, ticks) {
    @phase = :carrying(mat, ticks + 1)
    if ticks < porter.carry_ticks { return knock }
  }

  if @world.is_settled() { @take_stock() }
  knock
}

// A claim can't call a method that edits, so the claims call these two.
fn ticked(take world: World, hold: Hold?) -> World {
  _ = world.tick(hold: hold)
  world
}

fn stopped(take world: World) -> World {
  world.stop()
  world
}

// The world after one more tick of the move that's under way.
spec fn Game.next_world(self) -> World {
  moved = ticked(@world, @hold())
  if @move_ticks + 1 == longest_move { stopped(moved) } else { moved }
}

fn Game.take_stock(edit self) {
  require @phase.is_moving() and @world.is_settled()

  @move_ticks = 0
  picked_up = replace(edit @survey, Survey(@world.basins()))
  proof survey.as_many_are_taken(picked_up, @survey, @survey.findings.size)
  if @phase is :lifting(mat, _) {
    lift = Lift { before: @before_porter, picked_up, after: @survey, limit: @occasion.limit() }

    if @is_closing { @lifts[mat] = lift } else { @last_trip = Trip { mat, lift } }
    if lift.load(mat) is some(load) {
      @world.take_away(load.positions)
      @survey = @survey.without(load.positions)
      proof survey.a_stack_more_is_taken(old @survey, @survey, mat, @survey.findings.size)
      @loads.push(load)
      @phase = :carrying(mat, 0)
      return
    }
  }

  @phase = if @is_closing {
    next_lift(@survey, @lifts)
  } else if @world.bodies.size == @order.size {
    :ready
  } else {
    :aiming
  }
}

fn next_lift(survey: Survey, lifts: Lifts) -> Phase {
  next = Mat.all.first_where(mat => not lifts.has(mat) and not survey.stack(mat).is_empty())
  if next is some(mat) { :lifting(mat, 0) } else { :finished }
}

// It's none until the porter has been called, and has had his say on this mat.
pub fn Game.verdict(self, mat: Mat) -> Verdict? {
  claim (result is none) == (@phase != :finished and not @lifts.has(mat))
  claim if @lifts.get(mat) is some(lift) { result == lift.verdict(mat) }

  // Only a stack that he lifted is carried, or found too tall.
  claim if result is some(verdict) and not @lifts.has(mat) {
    verdict is :empty | :fell_apart and @survey.stack(mat).is_empty()
  }

  if @lifts.get(mat) is some(lift) { return lift.verdict(mat) }
  if @phase != :finished { return none }

  // He had nothing to lift here, but he may have knocked it all off while he lifted another.
  if @before_porter.stack(mat).is_empty() { :empty } else { :fell_apart }
}

// The stack that he passed on this mat at the closing, or else the one that's on it.
pub fn Game.stack(self, mat: Mat) -> List<Finding> {
  if @lifts.get(mat)?.load(mat) is some(load) { load.stack } else { @survey.stack(mat) }
}

// That stack's height, in millimeters.
pub fn Game.height(self, mat: Mat) -> Int { height_of(@stack(mat)) }

// A load's basins, as they lay on its mat.
pub fn Game.basins_in(self, load: Load) -> List<Basin> {
  load.positions.map(i => @world.bodies[i].basin)
}

// The page, the report and the saved bests all take a night's score from here.
pub fn Game.score(self) -> Int {
  claim result
    == max(@loads.sum(load => loads.exact_points(load.stack)) - 2 * @survey.spilled().size, 0)

  loads.score(@loads, @survey.spilled().size)
}

// What's on a mat whose stack went at the closing. He lifts no mat twice then, so it stays there.
pub fn Game.left_behind(self, mat: Mat) -> List<Finding> {
  if @verdict(mat) == :carried { @survey.stack(mat) } else { [] }
}

pub fn Game.tally(self) -> Tally? {
  claim (result is none) == (@phase != :finished)
  claim if result is some(tally) {
    tally.total() == @basin_count() and tally == Tally(@loads, @survey)
  }

  // An evening's report counts just what the cards of the passed stacks list.
  claim if result is some(tally) and @occasion is :evening(_) {
    tally.carried == @listed(:near).size + @listed(:middle).size + @listed(:far).size
      and tally.nested == @nests_listed(:near) + @nests_listed(:middle) + @nests_listed(:far)
  }

  if @phase != :finished { return none }
  proof survey.every_basin_is_counted_once(@survey)
  Tally(@loads, @survey)
}

spec fn Game.listed(self, mat: Mat) -> [Finding] {
  if @verdict(mat) == :carried { @stack(mat) } else { [] }
}

spec fn Game.nests_listed(self, mat: Mat) -> Int { @listed(mat).count(found => found.is_nested()) }

fn passed(lifts: Lifts, mat: Mat) -> List<Finding> { lifts.get(mat)?.load(mat)?.stack else [] }

fn nests_passed(lifts: Lifts, mat: Mat) -> Size {
  passed(lifts, mat).count(found => found.is_nested())
}

// Every basin that has landed is in exactly one stack or load, or is spilled, until it's picked
// off.
pub proof fn each_basin_has_one_place(game: Game) {
  claim every i, found in game.survey.findings {
    Mat.all.count(mat => found.is_on(mat)) + game.loads.count(load => load.positions.has(i))
      == if found.is_spilled() or game.picked_off.has(i) { 0 } else { 1 }
  }
}

// The report and the saved scores both take the stars from here. Nights win none.
pub fn Game.stars(self) -> Stars? {
  claim (result is none) == (@phase != :finished or @occasion is :night(_))
  claim if result is some(stars) and @tally() is some(tally) and @occasion is :evening(day) {
    (stars >= 1) == (2 * tally.carried >= @basin_count())
      and (stars >= 2) == (tally.carried == @basin_count())
      and (stars == 3) == (tally.carried == @basin_count() and tally.nested >= day.nests_wanted)
  }

  // No star is won unless the porter passed a stack, and never two with a basin on the ground.
  claim if result is some(stars) and stars >= 1 {
    any mat: Mat { @verdict(mat) == :carried }
  }

  claim if result is some(stars) and stars >= 2 { @survey.spilled().is_empty() }

  :evening(day) = @occasion else return none
  @tally()?.stars(day.nests_wanted)
}
