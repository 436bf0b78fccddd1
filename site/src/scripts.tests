// Every test that plays a game does so from a script, which is any number of these words:
//
//     152          a toss at that reach, with arc 190 and no spin
//     152/160/-40  a toss with that reach, arc and spin
//     near         a trip to that mat
//     near-68      a pick-off of the first loose basin of that width on that mat
//     porter       the call for the porter
//
// A test of the rules calls `played`, or `play` on a Game or a Play. A test of the page calls
// `play_in`, from playing.tests.
import ./game { Game }
import ./occasion { Occasion }
import ./phase { Phase }
import ./play { Play }
import ./solver { ticks_a_second }
import ./stall { Mat }
import ./toss { Aim }

// Nests Monday's five basins on the near and middle mats, for three stars.
pub const monday_well = "152 152 254 152 254"

// Night 1, played for 88 points: as far as its fourth trip, and then up to the call for the porter.
pub const trips_of_88 = """
  152 152 152 near
  254 254 152 152 152 near
  152 254 152 254 middle
  254 152 254 152 254 356 152 near
  """

pub const rest_of_88 = "356 254 152 356 152"
pub const night_of_88 = "{trips_of_88} {rest_of_88}"

pub fn without_last_move(script: Str) -> Str { script.cut_last(' ').0 }

pub type Move = toss(Aim) | trip(Mat) | pick_off(mat: Mat, width: Int) | call_porter

pub fn read_move(word: Str) -> Move {
  if word == "porter" { return :call_porter }
  (name, rest) = word.cut('-')
  if Mat.from_name(name) is some(mat) {
    width = rest else return :trip(mat)
    return :pick_off(mat, width.to_int() else panic("a pick-off names a width"))
  }

  match word.split('/').list().map(part => part.to_int()) {
    [some(reach)] => :toss(Aim(reach, 190, 0))
    [some(reach), some(arc), some(spin)] => :toss(Aim(reach, arc, spin))
    else => panic("a script has no such word")
  }
}

pub trait Playable {
  // Makes the move, and doesn't wait for it. The rules may refuse it.
  begin(edit self, move: Move)
  step(edit self)
  now(self) -> Phase
}

pub Game is Playable {
  fn begin(edit self, move: Move) {
    match move {
      :toss(aim) => @toss(aim)
      :trip(mat) => @send_porter(mat)
      :pick_off(mat, width) => @pick_off(loose_position(self, mat, width))
      :call_porter => @call_porter()
    }
  }

  fn step(edit self) { _ = @tick() }
  fn now(self) -> Phase { @phase }
}

pub Play is Playable {
  fn begin(edit self, move: Move) {
    match move {
      :toss(aim) => @toss(aim)
      :trip(mat) => @send_porter(mat)
      :pick_off(mat, width) => @pick_off(loose_position(@game, mat, width))
      :call_porter => @call_porter()
    }
  }

  fn step(edit self) { _ = @tick() }
  fn now(self) -> Phase { @game.phase }
}

fn loose_position(game: Game, mat: Mat, width: Int) -> Int {
  position = game.survey.findings.find_where(
    found => found.is_on(mat) and found.is_loose() and found.width == width
  )
  position else panic("that basin isn't loose")
}

// It's the same all through one move, and differs from the next one's.
fn at_its_start(phase: Phase) -> Phase {
  match phase {
    :lifting(mat, _) => :lifting(mat, 0)
    :carrying(mat, _) => :carrying(mat, 0)
    else => phase
  }
}

// Waits for the player's turn or the report, and returns the seconds that each move took. The test
// fails if one takes over 20, or they take over a minute together.
pub fn Playable.settle(edit self) -> ignorable List<F64> {
  var seconds = List<F64>()
  while @now().is_moving() {
    move = at_its_start(@now())
    var ticks = 0
    while at_its_start(@now()) == move {
      expect ticks < 20 * ticks_a_second
      @step()
      ticks += 1
    }

    seconds.push(F64(ticks) / F64(ticks_a_second))
  }

  expect seconds.sum() <= 60.0
  seconds
}

// Makes each move, and waits for it to end.
pub fn Playable.play(edit self, script: Str) {
  for word in script.words() {
    @begin(read_move(word))
    @settle()
  }
}

// Sunday is always dealt the same way here.
pub fn played(occasion: Occasion, script: Str) -> Game {
  var game = Game(occasion, 1)
  game.play(script)
  game
}
