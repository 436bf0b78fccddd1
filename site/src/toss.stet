// Turns the player's aim into a flight, and looks ahead along it.
import json { Json }
import vectors { vec2 }
import ./basin { Basin, Point, Width }
import ./gaps
import ./solver { tick_seconds }
import ./stall { Mat, hand }
import ./world { Body, gravity }

pub const nearest_reach = 110
pub const farthest_reach = 400
pub const lowest_arc = 135
pub const highest_arc = 205
pub const fastest_spin = 360
pub const spin_step = 5

// An arc is aimed at a point a little above the mats, about where a basin's center comes to rest.
pub const target_level = stall.mat_level + 10.0

// Where the arc comes down, and the height of its peak.
type Reach = Int where nearest_reach <= it <= farthest_reach
type Arc = Int where lowest_arc <= it <= highest_arc

// In degrees a second, clockwise.
type Spin = Int where -fastest_spin <= it <= fastest_spin

pub data Aim { reach: Reach, arc: Arc, spin: Spin }
pub Aim is Json

// The nearest aim to these numbers that the helper can manage.
pub fn Aim.new(reach: Int, arc: Int, spin: Int) -> Aim {
  Aim {
    reach: reach.clamp(nearest_reach, farthest_reach),
    arc: arc.clamp(lowest_arc, highest_arc),
    spin: spin.clamp(-fastest_spin, fastest_spin),
  }
}

pub fn Aim.mat(self) -> Mat? {
  Mat.all.first_where(mat => (mat.x - F64(@reach)).abs() <= stall.mat_width / 2.0)
}

// A basin as it comes to hand. `tilt` is in degrees clockwise from upright.
pub data DealtBasin { width: Width, tilt: Int = 0 }
pub DealtBasin is Json

pub fn DealtBasin.as_held(self) -> Basin {
  Basin { width: @width, center: hand, angle: -F64(@tilt).to_radians() }
}

fn Aim.velocity(self) -> Point {
  rising = (2.0 * (F64(@arc) - hand.y) / gravity).sqrt()
  falling = (2.0 * (F64(@arc) - target_level) / gravity).sqrt()
  vec2((F64(@reach) - hand.x) / (rising + falling), gravity * rising)
}

pub fn Aim.peak(self) -> Point {
  velocity = @velocity()
  vec2(hand.x + velocity.x * velocity.y / gravity, F64(@arc))
}

pub fn launch(dealt: DealtBasin, aim: Aim) -> Body {
  // The world applies a whole tick of gravity before it moves anything. Half a tick of extra speed
  // cancels that error, so the basin follows the very arc that was drawn.
  boost = vec2(0.0, gravity * tick_seconds / 2.0)
  Body {
    basin: dealt.as_held(),
    velocity: aim.velocity() + boost,
    spin: -F64(aim.spin).to_radians(),
  }
}

// Where the basin will be at each tick, from the hand until it's about to hit something.
pub fn flight(dealt: DealtBasin, aim: Aim, lying: [Basin]) -> List<Basin> {
  fixtures = Mat.all.map(mat => mat.outline()) + [stall.ground]
  obstacles = lying.map(basin => basin.outline()) + fixtures
  var path = List<Basin>()
  loop {
    next = in_the_air(dealt, aim, F64(path.size) * tick_seconds)
    path.push(next)
    if is_blocked(next, obstacles) { return path }
  }
}

fn in_the_air(dealt: DealtBasin, aim: Aim, seconds: F64) -> Basin {
  Basin {
    width: dealt.width,
    center: hand + aim.velocity() * seconds - vec2(0.0, gravity * seconds * seconds / 2.0),
    angle: -(F64(dealt.tilt) + F64(aim.spin) * seconds).to_radians(),
  }
}

// No rim moves more than about 3.5 cm in a tick, so with that margin a graze isn't missed.
fn is_blocked(basin: Basin, obstacles: [List<Point>]) -> Bool {
  outline = basin.outline()
  obstacles.any(other => not gaps.between(outline, other, 3.5).is_empty())
}
