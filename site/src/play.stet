// A game, with the tosses that can still be taken back.
import json { Json }
import ./game { Game }
import ./occasion { Occasion }
import ./stall { Mat }
import ./toss { Aim }
import ./world { Knock }

const take_backs_a_game = 3

// The game as it was before a toss, and that toss's aim.
data Turn { game: Game, aim: Aim }
Turn is Json

// Tells one game from any other, even from the same night begun again.
pub data PlayId { occasion: Occasion, seed: Int }

pub type Play {
  pub readonly game: Game,
  pub readonly take_backs_left: Int where 0 <= it <= take_backs_a_game,
  history: List<Turn>,
  // The night's best score when this game began, if it had one.
  score_to_beat: Size?,
  seed: Int = 0,
}
  claim every pub method { @id() == (old self).id() }
  claim @history.size <= @take_backs_left
  // No take-back can undo a trip or a pick-off, or a toss that was made before one.
  claim @history.is_empty() or @game.phase is :aiming | :flying | :ready
  claim every turn in @history {
    turn.game.phase == :aiming
      and turn.game.occasion == @game.occasion
      and turn.game.trips_left == @game.trips_left
      and turn.game.loads == @game.loads
      and turn.game.order == @game.order
      and turn.game.picked_off == @game.picked_off
      and turn.game.pick_offs_left() == @game.pick_offs_left()
  }
  claim every pub method {
    @take_backs_left <= old @take_backs_left and @game.trips_left <= old @game.trips_left
  }
  claim every pub method {
    game.has_same_basins(old @game, @game) and game.keeps_loads(old @game, @game)
  }
  // Only a pick-off changes how many are left, so no take-back gives one back.
  claim every pub method except [pick_off] { @game.pick_offs_left() == old @game.pick_offs_left() }

pub Play is Json

pub fn Play.new(occasion: Occasion, seed: Int, score_to_beat: Size? = none) -> Play {
  claim result.take_backs_left == 3 and not result.can_take_back()

  Play {
    game: Game(occasion, seed),
    take_backs_left: take_backs_a_game,
    history: [],
    score_to_beat,
    seed,
  }
}

pub fn Play.id(self) -> PlayId { PlayId { occasion: @game.occasion, seed: @seed } }

// Whether it has been begun and not finished, so that there's something to lose.
pub fn Play.is_under_way(self) -> Bool {
  not @game.world.bodies.is_empty() and @game.phase != :finished
}

pub fn Play.toss(edit self, aim: Aim) {
  if @game.phase != :aiming { return }
  @history.push(Turn { game: @game, aim })

  // There will never be enough take-backs to reach an older turn.
  if @history.size > @take_backs_left { _ = @history.remove(0) }
  @game.toss(aim)
}

pub fn Play.send_porter(edit self, mat: Mat) {
  claim if old @game.can_send(mat) { not @can_take_back() }

  if not @game.can_send(mat) { return }
  @history = []
  @game.send_porter(mat)
}

pub fn Play.pick_off(edit self, position: Int) {
  claim if old @game.can_pick_off(position) {
    @game.pick_offs_left() == old @game.pick_offs_left() - 1 and not @can_take_back()
  } else {
    identical(self, old self)
  }

  claim every i, body in old @game.world.bodies {
    i == position or identical(@game.world.bodies[i], body)
  }

  claim @game.loads == old @game.loads
  claim @take_backs_left == old @take_backs_left and @game.trips_left == old @game.trips_left

  if not @game.can_pick_off(position) { return }
  @history = []
  @game.pick_off(position)
}

pub fn Play.call_porter(edit self) {
  if @game.phase != :ready { return }
  @history = []
  @game.call_porter()
}

pub fn Play.tick(edit self) -> Knock? { @game.tick() }

pub fn Play.is_new_best(self) -> Bool {
  @game.phase == :finished and (@score_to_beat.map(best => @game.score() > best) else true)
}

pub fn Play.can_take_back(self) -> Bool { not @history.is_empty() }

// Returns the aim of the toss that it took back.
pub fn Play.take_back(edit self) -> Aim? {
  claim (result is none) == not (old self).can_take_back()
  claim if result is none {
    identical(self, old self)
  } else {
    @take_backs_left == old @take_backs_left - 1
  }

  claim @game.loads == old @game.loads and @game.trips_left == old @game.trips_left

  turn = try @history.pop()
  @game = turn.game
  @take_backs_left -= 1
  turn.aim
}
