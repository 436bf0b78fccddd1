// One evening or night at the stall, from the first toss to the porter's report. This file has what
// a game holds and what's always true of it, by subject. Each subject has a part, with its moves
// first and the spec functions that its claims name last.
part game/basins, game/time, game/trips, game/results

import json { Json }
import ./basin { Basin, Width }
import ./loads { Load }
import ./occasion { Occasion }
import ./phase { Phase }
import ./porter
import ./solver { ticks_a_second }
import ./stall { Mat }
import ./support
import ./survey { Finding, Survey, height_of }
import ./toss { Aim, DealtBasin }
import ./verdict { Lift, Lifts, Stars, Tally, Verdict }
import ./world { Hold, Knock, World }

pub type Game {
  pub readonly occasion: Occasion,
  // The basin of each toss so far, and then those that are waiting. A basin's position is the same
  // here, in the world and in the survey, and once it's been tossed that never changes.
  pub readonly order: List<DealtBasin>,
  pub readonly phase: Phase,
  // How much of its 20 seconds the move that's under way has used.
  move_ticks: Size = 0,
  pub readonly world: World,
  // The stall as it was when everything last stood still.
  pub readonly survey: Survey,
  // What the porter has carried away, in the order that he took it.
  pub readonly loads: List<Load>,
  pub readonly trips_left: Size,
  // The positions that pick-offs left empty. Each of those basins comes again at a later one.
  pub readonly picked_off: List<Int> = [],
  // This also counts any that an earlier build made, which left no position empty.
  pick_offs_made: Size = 0,
  // These two are forgotten at the player's next move.
  pub readonly last_trip: Trip?,
  pub readonly last_pick_off: PickOff? = none,
  // Whether he has been called for every stack, and not just sent on a trip.
  pub readonly is_closing: Bool,
  // The stall as it was when he last came.
  before_porter: Survey,
  // His lifts since he was called.
  lifts: Lifts,
}
  // BASINS (game/basins.stet)
  // None is lost, made up or tossed out of turn.
  claim @world.bodies.size <= @order.size and not @order.is_empty()
  claim every i, body in @world.bodies { body.basin.width == @order[i].width }
  claim if @phase is :aiming | :picking_off { @world.bodies.size < @order.size }
  claim if @phase == :ready or @is_closing { @world.bodies.size == @order.size }
  claim every pub method {
    @occasion == old @occasion and has_same_basins(old self, self)
  }
  // The survey has each one that has landed.
  claim @survey.findings.size == @world.bodies.size - (if @phase == :flying { 1 } else { 0 })
  claim every i, found in @survey.findings { found.is_taken() == @world.bodies[i].basin.is_taken }
  // Only a pick-off changes the order, and there are only so many.
  claim every pub method except [pick_off] {
    @order == old @order
      and @picked_off == old @picked_off
      and @pick_offs_made == old @pick_offs_made
  }
  claim @picked_off.size <= @pick_offs_made <= @occasion.pick_offs()
  claim @picked_off.all(i => 0 <= i < @survey.findings.size)

  // TIME (game/time.stet)
  // No move outlasts the limit, and each has all of that time.
  claim @move_ticks < longest_move and (@phase.is_moving() or @move_ticks == 0)
  claim if @phase is :lifting(_, ticks) | :carrying(_, ticks) { @move_ticks <= ticks }
  // Whenever the player is asked to act or told the result, and whenever a lift begins, the figures
  // are those of the basins as they've settled.
  claim @phase.is_moving() or (@world.is_settled() and @survey == Survey(@world.basins()))
  claim if @phase is :lifting(_, 0) { @world.is_settled() and @survey == Survey(@world.basins()) }
  // Nothing changes once the game is over.
  claim every pub method {
    if old @phase == :finished { identical(self, old self) }
  }

  // TRIPS AND THE CLOSING (game/trips.stet)
  claim @trips_left <= @occasion.trips()
  claim every pub method { counts_trips(old self, self) }
  // Once he's called, the porter lifts each stack once, and goes on until none is left untried.
  claim if @is_closing { @phase.has_porter_come() } else { @lifts.is_empty() }
  claim if @phase is :lifting(mat, _) { not @lifts.has(mat) and not @survey.stack(mat).is_empty() }
  claim if @phase == :finished {
    @is_closing and every mat in Mat.all { @lifts.has(mat) or @survey.stack(mat).is_empty() }
  }
  // Each stack has its whole lift, is compared with the stall as he found it, and is held to the
  // game's limit.
  claim every _, lift in @lifts {
    lift.before == @before_porter and lift.limit == @occasion.limit()
  }
  claim every _, lift in @lifts { lift.picked_up.findings.size == @order.size }
  claim every pub method { remembers_arrival(old self, self) }
  claim every pub method {
    lifts_in_full(old self, self) and judges_when_set_down(old self, self)
  }
  // Nothing that he has said is ever taken back.
  claim every pub method { keeps_verdicts(old self, self) }
  claim every pub method { keeps_what_passed(old self, self) }

  // LOADS (game/results.stet)
  claim every pub method {
    keeps_loads(old self, self) and loads_what_passed(old self, self)
  }
  claim every load in @loads { load.stack.size == load.positions.size > 0 }
  claim every load in @loads { load.positions.all(i => 0 <= i < @survey.findings.size) }
  // A basin has left the stall exactly when it was picked off, or is in just one load.
  // allow(slow-guard): a game has at most 24 basins.
  claim every i, body in @world.bodies {
    @loads.count(load => load.positions.has(i)) + @picked_off.count(it => it == i)
      == if body.basin.is_taken { 1 } else { 0 }
  }
  claim @loads.sum(load => load.stack.size) + @picked_off.size == @survey.taken().size
  // He never carries off a basin that had a mat through it.
  // allow(slow-guard): a game has at most two pick-offs.
  claim every i, body in @world.bodies {
    if body.basin.is_taken and not @picked_off.has(i) { not support.is_pierced(body.basin) }
  }
  // An evening has no trips, so its loads are those of the closing.
  claim if @occasion is :evening(_) {
    @is_closing == @phase.has_porter_come() and are_what_passed(@loads, @lifts)
  }

// A game that's read back is tested against the claims above, so it can't break them either.
pub Game is Json

pub fn Game.new(occasion: Occasion, seed: Int) -> Game {
  claim if occasion is :night(_) { result.basin_count() == 24 and result.pick_offs_left() == 2 }

  world = World()
  survey = Survey(world.basins())
  Game {
    occasion,
    order: occasion.order(seed),
    phase: :aiming,
    world,
    survey,
    loads: [],
    trips_left: occasion.trips(),
    last_trip: none,
    is_closing: false,
    before_porter: survey,
    lifts: Map(),
  }
}
