// The basins as rigid bodies, which fall, knock, slide and come to rest.
import json { Json }
import vectors { vec2 }
import ./basin { Basin, Point, Width, heading, thickness }
import ./gaps
import ./solver { Contact, Mover, Push, Surface, tick_seconds, ticks_a_second }
import ./stall { Mat }

// This is gentler than real gravity, so that the eye can follow a toss. It's in cm/s².
pub const gravity = 620.0

const enamel = Surface { friction: 0.17, bounce: 0.25 }
const straw = Surface { friction: 0.8, bounce: 0.1 }
const cobbles = Surface { friction: 0.6, bounce: 0.35 }

// In a lift, a mat gives way if it has to push sideways or down harder than this, or else the
// porter could crush one basin through another. The widest basin weighs about 175 in these units.
const straw_strength = 2000.0

// A basin that's jammed between two mats would be pushed harder with every tick, until a knock shot
// it through its neighbors. No pile weighs this much.
const tightest_jam = 10_000.0

// The part of its speed that a rattling basin loses in a second.
const rattle_loss = 8.0

// No toss or fall is this fast. They keep a basin that's been pinched from shooting out of sight.
const top_speed = 720.0
const top_spin = 30.0

// Everything has settled once no rim has moved faster than this, in cm/s, for this long. It has to
// be so slow because a basin that's nearly balanced creeps for seconds before it tips.
const still_speed = 0.02
const ticks_to_settle = ticks_a_second / 4

// An earlier build counted this speed as still, and a night that it kept has to open.
const kept_still_speed = 1.0

// `spin` is in radians a second, counterclockwise.
pub data Body { basin: Basin, velocity: Point = Point.zero(), spin: F64 = 0.0 }
pub Body is Json

// A mat that's in the porter's hands, and how it's moving.
pub data Hold { mat: Mat, center: Point, angle: F64, velocity: Point, spin: F64 }

// The hardest hit of a tick, with its speed in cm/s.
pub data Knock { width: Width, speed: F64, surface: Surface }

pub fn Knock.is_on_metal(self) -> Bool { @surface == enamel }

pub type World {
  pub readonly bodies: List<Body> = [],
  pushes: Map<(Int, Int, Int), Push> = Map(),
  still_ticks: Int = ticks_to_settle,
}
  // It never counts as settled while a basin is moving, or until they've all been still for a
  // while or have been stopped.
  claim @still_ticks >= 0
  claim if @still_ticks > 0 {
    every body in @bodies { body.rim_speed() < kept_still_speed }
  }
  claim every pub method {
    if @still_ticks > 0 {
      every body in @bodies { body.rim_speed() < still_speed }
    }
  }
  claim every pub method except [stop] { @still_ticks <= old @still_ticks + 1 }
  // Nothing moves a basin that has been taken, or brings it back.
  claim every pub method {
    every i, body in old @bodies {
      if body.basin.is_taken { i < @bodies.size and identical(@bodies[i].basin, body.basin) }
    }
  }

pub World is Json

pub fn World.new() -> World { World {} }

pub fn World.basins(self) -> List<Basin> { @bodies.map(body => body.basin) }

pub fn World.add(edit self, body: Body) {
  claim not @is_settled()

  @bodies.push(body)
  @still_ticks = 0
}

// Takes these basins out of the stall. They keep their positions in the list, and so do the rest.
pub fn World.take_away(edit self, positions: [Int]) {
  claim not @is_settled() and @bodies.size == old @bodies.size
  claim every i, body in old @bodies {
    if positions.has(i) {
      identical(@bodies[i].basin, Basin { ..body.basin, is_taken: true })
    } else {
      identical(@bodies[i], body)
    }
  }

  @still_ticks = 0
  for i in 0..@bodies.size {
    if positions.has(i) {
      @bodies[i] = Body { basin: Basin { ..@bodies[i].basin, is_taken: true } }
    }
  }
}

// Stops every basin where it is.
pub fn World.stop(edit self) {
  claim @is_settled() and @bodies.size == old @bodies.size
  claim every i, body in old @bodies { identical(@bodies[i].basin, body.basin) }

  @bodies = @bodies.map(body => Body { basin: body.basin })
  @still_ticks = ticks_to_settle
}

pub fn World.is_settled(self) -> Bool {
  claim if result {
    every body in @bodies { body.rim_speed() < kept_still_speed }
  }

  @still_ticks >= ticks_to_settle
}

pub fn World.tick(edit self, hold: Hold? = none) -> Knock? {
  claim if hold is not none { not @is_settled() }

  solids = @bodies.map(body => body.solid()) + fixtures(hold)
  var movers = solids.map(solid => solid.mover)
  var contacts = @find_contacts(solids, hold is not none)
  knock = @hardest_knock(contacts, movers)
  if hold is none { @rattle(edit movers, contacts) }
  solver.solve(edit movers, edit contacts)

  // A knock's pushes are far too large to be a good guess at the next tick's.
  if knock is some(hit) {
    solver.rebound(edit movers, contacts, hit.surface.bounce)
  } else {
    @pushes = Map.of(contacts, it => ((it.first, it.second, it.gap.id), it.push))
  }

  for i in 0..@bodies.size { @bodies[i].move(movers[i]) }
  is_still = hold is none and @bodies.all(body => body.rim_speed() < still_speed)
  @still_ticks = if is_still { @still_ticks + 1 } else { 0 }
  knock
}

// Thin metal rings away its energy while it scrapes along something. Without this, a good toss
// would skate out over the far rim, and a basin could rock for minutes.
fn World.rattle(self, edit movers: [Mover], contacts: [Contact]) {
  scrapes = contacts.filter(contact => contact.gap.size < 1.5)
  for i in 0..@bodies.size {
    if scrapes.any(contact => contact.first == i or contact.second == i) {
      movers[i].slow(rattle_loss)
    }
  }
}

fn Body.move(edit self, mover: Mover) {
  if @basin.is_taken { return }
  @velocity = mover.velocity * min(1.0, top_speed / mover.velocity.length())
  @spin = mover.spin.clamp(-top_spin, top_spin)
  @basin.center += @velocity * tick_seconds
  @basin.angle += @spin * tick_seconds
}

fn Body.rim_speed(self) -> F64 { @velocity.length() + @spin.abs() * F64(@basin.width) / 2.0 }

// A basin, a mat or the ground, as it is in one tick. All of it is within `radius` of its center.
data Solid {
  mover: Mover,
  outline: List<Point>,
  radius: F64,
  surface: Surface,
  is_mat: Bool = false,
  is_taken: Bool = false,
}

// A basin that has dropped below the mats passes in front of them. So does one that a mat has gone
// through, which is how it slips off.
fn Solid.is_in_front_of_mats(self, solids: [Solid]) -> Bool {
  @mover.center.y < Mat.near.center().y
    or solids.any(other => other.is_mat and gaps.do_cross(@outline, other.outline))
}

// The mover has this tick's gravity already.
fn Body.solid(self) -> Solid {
  across = F64(@basin.width)
  gyration = 0.32 * across
  mover = Mover {
    center: @basin.center,
    velocity: @velocity - vec2(0.0, gravity * tick_seconds),
    spin: @spin,
    inverse_mass: 1.0 / across,
    inverse_inertia: 1.0 / (across * gyration * gyration),
  }

  Solid {
    mover,
    outline: @basin.outline(),
    radius: 0.65 * across,
    surface: enamel,
    is_taken: @basin.is_taken,
  }
}

fn fixtures(hold: Hold?) -> List<Solid> {
  mats = Mat.all.map(mat => if hold is some(held) and held.mat == mat {
    held.solid()
  } else {
    lying(mat)
  })

  mover = Mover { center: Point.zero() }
  mats + [Solid { mover, outline: stall.ground, radius: F64.infinity(), surface: cobbles }]
}

fn lying(mat: Mat) -> Solid {
  Hold { mat, center: mat.center(), angle: 0.0, velocity: Point.zero(), spin: 0.0 }.solid()
}

fn Hold.solid(self) -> Solid {
  half = heading(@angle) * ((stall.mat_width - thickness) / 2.0)
  Solid {
    mover: Mover { center: @center, velocity: @velocity, spin: @spin },
    outline: [@center - half, @center + half],
    radius: stall.mat_width / 2.0,
    surface: straw,
    is_mat: true,
  }
}

// The basins come first among the solids, so the second of a pair decides how they rub.
fn World.find_contacts(self, solids: [Solid], is_lifting: Bool) -> List<Contact> {
  var contacts = List<Contact>()
  for first, body in @bodies {
    if body.basin.is_taken { continue }
    is_in_front = solids[first].is_in_front_of_mats(solids)
    for second in first + 1..solids.size {
      (one, other) = (solids[first], solids[second])
      if other.is_taken { continue }
      other_speed = if @bodies.get(second) is some(it) { it.rim_speed() } else { 0.0 }
      within = 0.5 + 1.5 * (body.rim_speed() + other_speed) * tick_seconds
      if (one.mover.center - other.mover.center).length() > one.radius + other.radius + within {
        continue
      }

      if other.is_mat and is_in_front { continue }
      for gap in gaps.between(one.outline, other.outline, within) {
        last_push = @pushes.get((first, second, gap.id)) else Push {}
        push = if other.is_mat { last_push.at_most(tightest_jam) } else { last_push }
        can_crush = other.is_mat and is_lifting and gap.normal.y < 0.2
        strength = if can_crush { straw_strength } else { F64.infinity() }
        contacts.push(Contact { first, second, gap, surface: other.surface, push, strength })
      }
    }
  }

  contacts
}

fn World.hardest_knock(self, contacts: [Contact], movers: [Mover]) -> Knock? {
  hardest = try contacts.max_by(contact => contact.impact(movers))
  speed = hardest.impact(movers)
  if speed == 0.0 { return none }

  // Of two basins, the one that was tossed later is the one that's heard.
  ringing = if hardest.second < @bodies.size { hardest.second } else { hardest.first }
  Knock { width: @bodies[ringing].basin.width, speed, surface: hardest.surface }
}
