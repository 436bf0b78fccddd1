// The basins as rigid bodies, which fall, knock, slide and come to rest.
import vectors { vec2 }
import ./basin { Basin, Point, Width, heading, thickness }
import ./gaps
import ./solver { Contact, Mover, Push, Surface, tick_seconds, ticks_a_second }
import ./stall { Mat }

// This is gentler than real gravity, so that the eye can follow a toss. It's in cm/s².
pub const gravity = 620.0

const enamel = Surface { friction: 0.14, bounce: 0.3 }
const straw = Surface { friction: 0.8, bounce: 0.1 }
const cobbles = Surface { friction: 0.6, bounce: 0.35 }

// Everything has settled once no rim has moved faster than this, in cm/s, for this long.
const still_speed = 1.0
const ticks_to_settle = ticks_a_second / 4

// `spin` is in radians a second, counterclockwise.
pub data Body { basin: Basin, velocity: Point = Point.zero(), spin: F64 = 0.0 }

// A mat that's in the porter's hands, and how it's moving.
pub data Hold { mat: Mat, center: Point, angle: F64, velocity: Point, spin: F64 }

// The hardest hit of a tick, with its speed in cm/s.
pub data Knock { width: Width, speed: F64, is_on_metal: Bool }

pub type World {
  pub readonly bodies: List<Body> = [],
  pushes: Map<(Int, Int, Int), Push> = Map(),
  still_ticks: Int = 0,
}

pub fn World.new() -> World { World {} }

pub fn World.basins(self) -> List<Basin> { @bodies.map(body => body.basin) }

pub fn World.add(edit self, body: Body) {
  @bodies.push(body)
  @still_ticks = 0
}

pub fn World.is_settled(self) -> Bool { @still_ticks >= ticks_to_settle }

pub fn World.tick(edit self, hold: Hold? = none) -> Knock? {
  solids = @bodies.map(body => body.solid()) + fixtures(hold)
  var movers = solids.map(solid => solid.mover)
  var contacts = @find_contacts(solids)
  knock = @hardest_knock(contacts, movers)
  solver.solve(edit movers, edit contacts)

  @pushes =
    Map.of(contacts, contact => ((contact.first, contact.second, contact.gap.id), contact.push))
  for i in 0..@bodies.size { @bodies[i].move(movers[i]) }
  is_still = hold is none and @bodies.all(body => body.rim_speed() < still_speed)
  @still_ticks = if is_still { @still_ticks + 1 } else { 0 }
  knock
}

fn Body.move(edit self, mover: Mover) {
  @velocity = mover.velocity
  @spin = mover.spin
  @basin.center += @velocity * tick_seconds
  @basin.angle += @spin * tick_seconds
}

fn Body.rim_speed(self) -> F64 { @velocity.length() + @spin.abs() * F64(@basin.width) / 2.0 }

// A basin, a mat or the ground, as it is in one tick. All of it is within `radius` of its center.
data Solid { mover: Mover, outline: List<Point>, radius: F64, surface: Surface }

// The mover has this tick's gravity already.
fn Body.solid(self) -> Solid {
  across = F64(@basin.width)
  gyration = 0.32 * across
  mover = Mover {
    center: @basin.center,
    velocity: @velocity - vec2(0.0, gravity * tick_seconds),
    spin: @spin,
    inverse_mass: 1.0 / across,
    inverse_inertia: 1.0 / (across * gyration * gyration),
  }

  Solid { mover, outline: @basin.outline(), radius: 0.65 * across, surface: enamel }
}

fn fixtures(hold: Hold?) -> List<Solid> {
  mats = Mat.all.map(mat => if hold is some(held) and held.mat == mat {
    held.solid()
  } else {
    lying(mat)
  })

  mover = Mover { center: Point.zero() }
  mats + [Solid { mover, outline: stall.ground, radius: F64.infinity(), surface: cobbles }]
}

fn lying(mat: Mat) -> Solid {
  Hold { mat, center: mat.center(), angle: 0.0, velocity: Point.zero(), spin: 0.0 }.solid()
}

fn Hold.solid(self) -> Solid {
  half = heading(@angle) * ((stall.mat_width - thickness) / 2.0)
  Solid {
    mover: Mover { center: @center, velocity: @velocity, spin: @spin },
    outline: [@center - half, @center + half],
    radius: stall.mat_width / 2.0,
    surface: straw,
  }
}

// The basins come first among the solids, so the second of a pair decides how they rub.
fn World.find_contacts(self, solids: [Solid]) -> List<Contact> {
  var contacts = List<Contact>()
  for first, body in @bodies {
    for second in first + 1..solids.size {
      (one, other) = (solids[first], solids[second])
      other_speed = if @bodies.get(second) is some(it) { it.rim_speed() } else { 0.0 }
      within = 0.5 + 1.5 * (body.rim_speed() + other_speed) * tick_seconds
      if (one.mover.center - other.mover.center).length() > one.radius + other.radius + within {
        continue
      }

      for gap in gaps.between(one.outline, other.outline, within) {
        push = @pushes.get((first, second, gap.id)) else Push {}
        contacts.push(Contact { first, second, gap, surface: other.surface, push })
      }
    }
  }

  contacts
}

fn World.hardest_knock(self, contacts: [Contact], movers: [Mover]) -> Knock? {
  hardest = try contacts.max_by(contact => contact.impact(movers))
  speed = hardest.impact(movers)
  if speed == 0.0 { return none }

  // Of two basins, the one that was tossed later is the one that's heard.
  is_on_metal = hardest.second < @bodies.size
  ringing = if is_on_metal { hardest.second } else { hardest.first }
  Knock { width: @bodies[ringing].basin.width, speed, is_on_metal }
}
