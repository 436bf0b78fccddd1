// The basins that will come to hand after this one, on an evening or a night.
import ./basin { Basin, Point }
import ./enamel { Enamel }
import ./session
import ./toss { DealtBasin }

// The helper can see this many basins beyond the one in her hands.
const basins_in_sight = 3

pub view ComingNext() {
  live held = if session.game.in_hand() is none { 0 } else { 1 }
  live to_come = session.game.waiting()[@held..].list()

  if session.game.phase != :finished {
    <div class="coming-next">
      if not @to_come.is_empty() { <Queue basins={@to_come}/> }
    </div>
  }
}

view Queue(basins: [DealtBasin]) {
  <div class="queue">
    <h3>"Coming next " <small>"{basins.size} more"</small></h3>
    <ol>
      for i, dealt in basins[..min(basins.size, basins_in_sight)] key i {
        <li>
          <svg viewBox="-36 -17 72 25" role="img" aria-label="{dealt.width} cm">
            <Enamel basin={Basin { width: dealt.width, center: Point.zero() }}/>
          </svg>
        </li>
      }
    </ol>
  </div>
}
