// How the porter moves a mat when he tries a stack, and how he carries a passed stack away.
import math { pi, tau }
import vectors { vec2 }
import ./solver { tick_seconds, ticks_a_second }
import ./stall { Mat, mat_level, shelf_level }
import ./world { Hold }

// He walks up, raises the mat, rocks it and lowers it. These are the seconds at which each ends.
const walked = 0.6
const raised = 1.1
const rocked = 2.8
const lowered = 3.3

pub const lift_ticks = ticks_a_second * 34 / 10

// He raises a passed stack to its shelf in this many seconds, and then lets go of it.
const shelved = 1.0

pub const carry_ticks = ticks_a_second * 12 / 10

const lift_height = 34.0
const rocking_angle = 0.48

// Where the mat is, so many ticks after he set out for it.
pub fn hold(mat: Mat, ticks: Int) -> Hold {
  now = F64(ticks) * tick_seconds
  next = now + tick_seconds
  Hold {
    mat,
    center: mat.center() + vec2(0.0, rise(now)),
    angle: tilt(now),
    velocity: vec2(0.0, (rise(next) - rise(now)) / tick_seconds),
    spin: (tilt(next) - tilt(now)) / tick_seconds,
  }
}

// The height of the board under a passed stack, so many ticks after he took it off its mat.
pub fn board_level(ticks: Int) -> F64 {
  part = eased(progress(F64(ticks) * tick_seconds, 0.0, shelved))
  mat_level + part * (shelf_level - mat_level)
}

fn rise(seconds: F64) -> F64 {
  lift_height
    * (eased(progress(seconds, walked, raised)) - eased(progress(seconds, rocked, lowered)))
}

// The rocking swells and fades, so that it doesn't start or stop with a jerk.
fn tilt(seconds: F64) -> F64 {
  part = progress(seconds, raised, rocked)
  rocking_angle * (part * pi).sin() * (part * tau).sin()
}

fn progress(seconds: F64, from: F64, to: F64) -> F64 {
  ((seconds - from) / (to - from)).clamp(0.0, 1.0)
}

fn eased(part: F64) -> F64 { part * part * (3.0 - 2.0 * part) }
