// What a game is doing: waiting for the player, playing out a move, or over.
import json { Json }
import ./stall { Mat }

// In `ready`, every basin has been tossed and the porter hasn't been called yet. In `picking_off`,
// one has just been taken off its stack, and whatever it held is coming to rest. `ticks` is how far
// the porter has got with his lift or carry.
pub type Phase =
  | aiming
  | flying
  | picking_off
  | ready
  | lifting(mat: Mat, ticks: Size)
  | carrying(mat: Mat, ticks: Size)
  | finished

pub Phase is Json { picking_off as "settling" }

pub fn Phase.is_moving(self) -> Bool {
  self is :flying | :picking_off | :lifting(_, _) | :carrying(_, _)
}

pub fn Phase.is_players_turn(self) -> Bool { self is :aiming | :ready }

pub fn Phase.has_porter_come(self) -> Bool { self is :lifting(_, _) | :carrying(_, _) | :finished }
