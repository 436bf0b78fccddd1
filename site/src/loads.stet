// What the porter has carried away, and what it scores on a market night.
import json { Json }
import ./stall { Mat }
import ./survey { Finding, height_of }

pub const spill_cost = 2

// A stack as it was when he passed it. `positions` says where its basins come in the game's list.
// Earlier builds renumbered that list at a pick-off, and not the hosts in `stack`, so those may be
// wrong in a night that one of them kept. Nothing reads them.
pub data Load { mat: Mat, positions: List<Int>, stack: List<Finding> }
pub Load is Json

// In millimeters.
pub fn Load.height(self) -> Int { height_of(@stack) }

pub fn Load.nested(self) -> Size { @stack.count(found => found.is_nested()) }

// What a stack earns if it's carried: its basins, times one more than those that are nested.
pub fn points(stack: [Finding]) -> Int {
  claim result == exact_points(stack)

  stack.size * (1 + stack.count(found => found.is_nested()))
}

pub spec fn exact_points(stack: [Finding]) -> Int {
  stack.size * (stack.count(found => found.place is :stacked(_, :nested(_))) + 1)
}

pub fn score(loads: [Load], spilled: Size) -> Int {
  claim result == max(loads.sum(load => exact_points(load.stack)) - 2 * spilled, 0)

  var earned = 0
  for load in loads { earned += points(load.stack) }
  max(earned - spill_cost * spilled, 0)
}
