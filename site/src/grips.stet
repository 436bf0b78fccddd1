// The three handles in the picture by which a toss is aimed, and what dragging each one does.
import vectors { vec2 }
import ./basin { Point }
import ./stall { hand, mat_level }
import ./toss { Aim, fastest_spin, spin_step }

pub type Grip = reach | arc | spin

// The spin's handle runs around a dial that's centered on the basin in hand. At the fastest spin,
// it's this many degrees from the top.
pub const dial_radius = 46.0
const dial_sweep = 72.0

// A press this near a handle takes hold of it.
pub const grab_distance = 22.0

pub fn on_dial(spin: Int) -> Point {
  angle = (F64(spin) / F64(fastest_spin) * dial_sweep).to_radians()
  hand + vec2(angle.sin(), angle.cos()) * dial_radius
}

pub fn Grip.center(self, aim: Aim) -> Point {
  match self {
    :reach => vec2(F64(aim.reach), mat_level - 16.0)
    :arc => aim.peak()
    :spin => on_dial(aim.spin)
  }
}

// A handle that's being dragged, and how far it is from the pointer, so that it doesn't jump.
pub data Drag { grip: Grip, offset: Point = Point.zero() }

// Away from the handles, a press in the sky sets the arc and a press lower down sets the reach.
pub fn grab(aim: Aim, pointer: Point) -> Drag {
  nearest =
    Grip.all.min_by(grip => (grip.center(aim) - pointer).length()) else panic("there are three")
  offset = nearest.center(aim) - pointer
  if offset.length() <= grab_distance { return Drag { grip: nearest, offset } }
  Drag { grip: if pointer.y > hand.y { :arc } else { :reach } }
}

pub fn Drag.moved(self, aim: Aim, pointer: Point) -> Aim {
  handle = pointer + @offset
  match @grip {
    :reach => Aim(handle.x.round().to_int_clamped(), aim.arc, aim.spin)
    :arc => Aim(aim.reach, handle.y.round().to_int_clamped(), aim.spin)
    :spin => Aim(aim.reach, aim.arc, spin_toward(handle))
  }
}

fn spin_toward(point: Point) -> Int {
  degrees = (point.x - hand.x).atan2(point.y - hand.y).to_degrees()
  steps = degrees / dial_sweep * F64(fastest_spin / spin_step)
  spin_step * steps.round().to_int_clamped(-1000, 1000)
}
