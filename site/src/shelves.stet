// Draws the stacks that the porter has carried away, each on a board that hangs from the awning.
import vectors { vec2 }
import ./enamel { Pile, placement }
import ./loads { Load }
import ./phase { Phase }
import ./porter
import ./session
import ./stall { Mat, mat_level, mat_width, shelf_level }

const awning_level = 236.0

// The height of the board under the stack that he took from this mat.
fn board_level(phase: Phase, mat: Mat) -> F64 {
  match phase {
    :carrying(from, ticks) if from == mat => porter.board_level(ticks)
    else => shelf_level
  }
}

// At night a board would be in the way of the next toss, so its load goes on up to the rack.
pub view Shelves() {
  live loads = session.game.loads

  if not session.is_night {
    for i, load in @loads key i { <Shelf load={load}/> }
  } else if session.game.phase is :carrying(_, _) and @loads.last() is some(load) {
    <g class="going-up" key={@loads.size}><Shelf load={load}/></g>
  }
}

view Shelf(load: Load) {
  live mat = load.mat
  live basins = session.game.basins_in(load)
  live rise = board_level(session.game.phase, @mat) - mat_level

  <g class="shelf shelf-{@mat.name}">
    <g class="ropes">
      for i, side in [-1.0, 1.0] key i {
        x = @mat.x + side * (mat_width / 2.0 - 2.0)
        <path d="M {x} {-awning_level} V {-shelf_level}"/>
        <circle cx={x} cy={1.5 - shelf_level} r="2.6"/>
      }
    </g>
    <g class="load" transform={placement(vec2(0.0, @rise), 0.0)}>
      <rect
        class="board"
        x={@mat.x - mat_width / 2.0}
        y={-mat_level}
        width={mat_width}
        height="3"
        rx="1"
      />
      <Pile basins={@basins}/>
    </g>
  </g>
}
