// The rack above the picture, which holds a night's loads out of the way of the tosses.
import ./basin { Basin }
import ./enamel { Pile }
import ./loads { Load, points }
import ./session
import ./stall { Mat, mat_level, mat_width }
import ./words { centimeters }

pub view Rack() {
  live loads = session.game.loads

  <div class="rack">
    if @loads.is_empty() { <p>"The porter's loads go up here."</p> }
    <ol aria-label="Loads">
      for i, load in @loads key i { <Stored load={load}/> }
    </ol>
  </div>
}

view Stored(load: Load) {
  live basins = session.game.basins_in(load)
  live earned = points(load.stack)

  <li>
    <svg
      viewBox={frame(load.mat, @basins)}
      role="img"
      aria-label={load.stack.map(found => "{found.width}").join(", ")}
    >
      <rect x={load.mat.x - mat_width / 2.0} y={-mat_level} width={mat_width} height="3" rx="1"/>
      <Pile basins={@basins}/>
    </svg>
    <span class="load-height">{centimeters(load.height())}</span>
    <b>{@earned.with_noun("pt", "pts")}</b>
  </li>
}

// Room for the board and a stack at the limit, and more for a basin that hangs over the board's
// end.
fn frame(mat: Mat, basins: [Basin]) -> Text {
  var half = mat_width / 2.0, low = mat_level - 3.0
  for corner in basins.flat_map(basin => basin.outline()) {
    half = max(half, (corner.x - mat.x).abs() + 1.0)
    low = min(low, corner.y - 1.0)
  }

  high = mat_level + 27.0
  "{mat.x - half} {-high} {2.0 * half} {high - low}"
}
