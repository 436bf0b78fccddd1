// Works out the pushes that keep solid things out of each other for one tick, by sequential
// impulses. It knows nothing about basins.
import json { Json }
import ./basin { Point }
import ./gaps { Gap }

pub const ticks_a_second = 240
pub const tick_seconds = 1.0 / F64(ticks_a_second)

const passes = 12

// Slower knocks than this don't bounce, so that things can come to rest. It's in cm/s.
const slowest_bounce = 40.0

// A little overlap is left alone, which keeps resting contacts from flickering.
const allowed_overlap = 0.03

// Something that takes part in contacts. With the defaults, nothing can push it about.
pub data Mover {
  center: Point,
  velocity: Point = Point.zero(),
  spin: F64 = 0.0,
  inverse_mass: F64 = 0.0,
  inverse_inertia: F64 = 0.0,
}

pub fn Mover.velocity_at(self, point: Point) -> Point {
  @velocity + (point - @center).perpendicular() * @spin
}

pub fn Mover.slow(edit self, part_a_second: F64) {
  kept = 1.0 - part_a_second * tick_seconds
  @velocity = @velocity * kept
  @spin *= kept
}

fn Mover.push(edit self, point: Point, impulse: Point) {
  @velocity += impulse * @inverse_mass
  @spin += (point - @center).cross(impulse) * @inverse_inertia
}

// How much speed a unit impulse at this point gives it, in the impulse's direction.
fn Mover.give(self, point: Point, direction: Point) -> F64 {
  lever = (point - @center).cross(direction)
  @inverse_mass + lever * lever * @inverse_inertia
}

pub data Surface { friction: F64, bounce: F64 }

// An impulse, in the parts along a gap's normal and across it.
pub data Push { apart: F64 = 0.0, sideways: F64 = 0.0 }
pub Push is Json

pub fn Push.at_most(self, limit: F64) -> Push {
  if @apart > limit { Push { apart: limit, sideways: @sideways * limit / @apart } } else { self }
}

// `first` and `second` are positions in the list of movers. `push` starts as the last tick's
// answer, which is what lets a pile stand still. It gives way if it would have to push harder than
// `strength`.
pub data Contact { first: Int, second: Int, gap: Gap, surface: Surface, push: Push, strength: F64 }

// The speed at which the two are about to hit each other, or 0 if they won't in this tick.
pub fn Contact.impact(self, movers: [Mover]) -> F64 {
  closing = -@relative_velocity(movers).dot(@gap.normal)
  if closing > slowest_bounce and closing * tick_seconds > @gap.size { closing } else { 0.0 }
}

pub fn solve(edit movers: [Mover], edit contacts: [Contact]) {
  targets = contacts.map(contact => contact.least_parting_speed(movers))
  for contact in contacts { contact.apply(edit movers, contact.push) }
  for _ in 0..passes {
    for i in 0..contacts.size {
      contacts[i].keep_apart(edit movers, targets[i])
      contacts[i].rub(edit movers)
    }
  }
}

// After a knock, each push is given again in part. Unlike aiming for a speed of rebound, this can't
// add energy, however tightly things are wedged.
pub fn rebound(edit movers: [Mover], contacts: [Contact], bounce: F64) {
  for contact in contacts {
    contact.apply(edit movers, Push { apart: contact.push.apart * bounce })
  }
}

// Across an open gap this is negative: the two may close it, but go no further. So even a fast
// basin can't pass through a thin wall between ticks.
fn Contact.least_parting_speed(self, movers: [Mover]) -> F64 {
  if @impact(movers) > 0.0 { return 0.0 }
  if @gap.size > 0.0 { return -@gap.size / tick_seconds }
  0.1 * max(-@gap.size - allowed_overlap, 0.0) / tick_seconds
}

fn Contact.keep_apart(edit self, edit movers: [Mover], target: F64) {
  shortfall = target - @relative_velocity(movers).dot(@gap.normal)
  apart = (@push.apart + shortfall / @give(movers, @gap.normal)).clamp(0.0, @strength)
  @apply(edit movers, Push { apart: apart - @push.apart })
  @push.apart = apart
}

fn Contact.rub(edit self, edit movers: [Mover]) {
  along = @gap.normal.perpendicular()
  grip = @surface.friction * @push.apart
  wanted = @push.sideways - @relative_velocity(movers).dot(along) / @give(movers, along)
  sideways = wanted.clamp(-grip, grip)
  @apply(edit movers, Push { sideways: sideways - @push.sideways })
  @push.sideways = sideways
}

fn Contact.relative_velocity(self, movers: [Mover]) -> Point {
  movers[@first].velocity_at(@gap.point) - movers[@second].velocity_at(@gap.point)
}

fn Contact.give(self, movers: [Mover], direction: Point) -> F64 {
  movers[@first].give(@gap.point, direction) + movers[@second].give(@gap.point, direction)
}

fn Contact.apply(self, edit movers: [Mover], push: Push) {
  impulse = @gap.normal * push.apart + @gap.normal.perpendicular() * push.sideways
  movers[@first].push(@gap.point, impulse)
  movers[@second].push(@gap.point, -impulse)
}
