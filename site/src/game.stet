// One evening at the stall, from the first toss to the porter's last lift.
import ./evening { Day }
import ./porter
import ./stall { Mat }
import ./survey { Survey }
import ./toss { Aim, Pick }
import ./verdict { Inspection, Tally, Verdict }
import ./world { Hold, Knock, World }

// In `ready`, every basin has been tossed and the porter hasn't been called yet.
pub type Phase = aiming | flying | ready | lifting(mat: Mat, ticks: Int) | finished

pub fn Phase.is_moving(self) -> Bool { self is :flying | :lifting(_, _) }

pub type Game {
  pub readonly day: Day,
  pub readonly order: List<Pick>,
  pub readonly phase: Phase,
  pub readonly world: World,
  // The stall as it was when everything last stood still.
  pub readonly survey: Survey,
  before_porter: Survey,
  tried: List<Mat>,
}
  // No basin is lost, made up or tossed out of turn.
  claim @world.bodies.size <= @order.size
  claim every i, body in @world.bodies { body.basin.width == @order[i].width }
  claim if @phase is :ready | :lifting(_, _) | :finished { @world.bodies.size == @order.size }
  claim @survey.findings.size == @world.bodies.size - (if @phase == :flying { 1 } else { 0 })
  // Whenever the player is asked to act, or told the result, the figures are those of the basins as
  // they've settled.
  claim @phase.is_moving() or (@world.is_settled() and @survey == Survey(@world.basins()))

pub fn Game.new(day: Day, seed: Int) -> Game {
  world = World()
  survey = Survey(world.basins())
  Game {
    day,
    order: day.order(seed),
    phase: :aiming,
    world,
    survey,
    before_porter: survey,
    tried: [],
  }
}

// The basins that haven't been tossed, starting with the one in hand.
pub fn Game.waiting(self) -> [Pick] { @order[@world.bodies.size..] }

pub fn Game.in_hand(self) -> Pick? {
  if @phase == :aiming { @order.get(@world.bodies.size) } else { none }
}

// Does nothing unless a basin is in hand.
pub fn Game.toss(edit self, aim: Aim) {
  pick = @in_hand() else return
  @phase = :flying
  @world.add(toss.launch(pick, aim))
}

// Does nothing until every basin has been tossed.
pub fn Game.call_porter(edit self) {
  if @phase != :ready { return }
  @before_porter = @survey
  @phase = next_lift(@survey, @tried)
}

pub fn Game.hold(self) -> Hold? {
  :lifting(mat, ticks) = @phase else return none
  if ticks < porter.lift_ticks { porter.hold(mat, ticks) } else { none }
}

pub fn Game.tick(edit self) -> Knock? {
  if not @phase.is_moving() { return none }
  knock = @world.tick(hold: @hold())
  if @phase is :lifting(mat, ticks) { @phase = :lifting(mat, ticks + 1) }
  if @world.is_settled() { @take_stock() }
  knock
}

fn Game.take_stock(edit self) {
  require @world.is_settled()

  @survey = Survey(@world.basins())
  if @phase is :lifting(mat, _) {
    @tried.push(mat)
    @phase = next_lift(@survey, @tried)
  } else {
    @phase = if @world.bodies.size == @order.size { :ready } else { :aiming }
  }
}

fn next_lift(survey: Survey, tried: [Mat]) -> Phase {
  next = Mat.all.first_where(mat => not tried.has(mat) and not survey.stack(mat).is_empty())
  if next is some(mat) { :lifting(mat, 0) } else { :finished }
}

fn Game.inspection(self) -> Inspection {
  Inspection { before: @before_porter, after: @survey, limit: @day.limit }
}

// It's none until the porter has had his say on this mat.
pub fn Game.verdict(self, mat: Mat) -> Verdict? {
  if @phase == :finished or @tried.has(mat) { @inspection().verdict(mat) } else { none }
}

pub fn Game.tally(self) -> Tally? {
  claim (result is none) == (@phase != :finished)
  claim if result is some(tally) { tally.total() == @order.size }

  if @phase == :finished { @inspection().tally() } else { none }
}
