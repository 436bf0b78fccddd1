// Tossing basins, and picking them off again.
part of game

// A loose basin that the helper took back into her hand, and the stack that it was in.
pub data PickOff { width: Width, mat: Mat }
pub PickOff is Json

// How many basins the game has. One that's been picked off comes twice in the order.
pub fn Game.basin_count(self) -> Int { @order.size - @picked_off.size }

// The basins that haven't been tossed, starting with the one in hand.
pub fn Game.waiting(self) -> [DealtBasin] { @order[@world.bodies.size..] }

pub fn Game.in_hand(self) -> DealtBasin? {
  if @phase is :aiming | :picking_off { @order.get(@world.bodies.size) } else { none }
}

// Does nothing unless a basin is in hand, and the stall is still.
pub fn Game.toss(edit self, aim: Aim) {
  claim if old @phase == :aiming { @waiting() == (old self).waiting()[1..] }

  if @phase != :aiming { return }
  dealt = @in_hand() else return
  @phase = :flying
  @last_trip = none
  @last_pick_off = none
  @world.add(toss.launch(dealt, aim))
}

pub fn Game.pick_offs_left(self) -> Size {
  claim result == if @occasion is :night(_) { 2 - @pick_offs_made } else { 0 }

  @occasion.pick_offs() - @pick_offs_made
}

pub fn Game.can_pick_off(self, position: Int) -> Bool {
  claim result
    == (@phase is :aiming | :ready
      and @occasion is :night(_)
      and @pick_offs_made < 2
      and @survey.findings.get(position)?.place is some(:stacked(_, :loose)))

  // Nothing is ever taken back out of a load.
  claim if result { not @loads.any(load => load.positions.has(position)) }

  @phase.is_players_turn()
    and @pick_offs_left() > 0
    and @survey.findings.get(position) is some(found)
    and found.is_loose()
}

// Takes a loose basin off its stack, and puts it upright in her hand, ahead of the one she held.
pub fn Game.pick_off(edit self, position: Int) {
  claim if (old self).can_pick_off(position) {
    @phase == :picking_off
      and @pick_offs_made == old @pick_offs_made + 1
      and @waiting()
        == [DealtBasin { width: (old @world).bodies[position].basin.width, tilt: 0 }]
          + (old self).waiting()
      and @picked_off == old @picked_off + [position]
      and @world.bodies.size == old @world.bodies.size
      and @world.bodies[position].basin.is_taken
  } else {
    identical(self, old self)
  }

  claim every i, body in old @world.bodies { i == position or identical(@world.bodies[i], body) }
  claim @loads == old @loads
  claim @trips_left == old @trips_left and @score() == (old self).score()

  if not @can_pick_off(position) { return }
  :stacked(mat, _) = @survey.findings[position].place else panic("a loose basin is in a stack")
  width = @order[position].width
  take_away(edit @world, edit @survey, [position])
  proof survey.one_more_is_taken(old @survey, @survey, position, @survey.findings.size)
  prove @survey.spilled().size == (old @survey).spilled().size
  @order.insert(@world.bodies.size, DealtBasin { width })
  @picked_off.push(position)
  @pick_offs_made += 1
  @last_trip = none
  @last_pick_off = PickOff { width, mat }
  @phase = :picking_off
}

// The survey is kept in step, since the rest won't be measured again until they've settled.
fn take_away(edit world: World, edit survey: Survey, positions: [Int]) {
  world.take_away(positions)
  survey = survey.without(positions)
}

// Between the stall, the loads and the queue, there are as many of each width as there were.
pub spec fn has_same_basins(was: Game, now: Game) -> Bool {
  was.basin_count() == now.basin_count()
    and every width: Width { was.count_of(width) == now.count_of(width) }
}

spec fn Game.count_of(self, width: Width) -> Int {
  @order.count(dealt => dealt.width == width) - @picked_off.count(i => @order[i].width == width)
}
