// The picture of the stall.
import vectors { vec2 }
import ./aiming
import ./basin { Point }
import ./enamel { Enamel, Pile, Sheen, placement }
import ./guide { Guide, Handles }
import ./people { Helper, Porter }
import ./scenery { Backdrop }
import ./session
import ./shelves { Shelves }
import ./stall { Mat, mat_level, mat_width }
import ./toss
import ./world { Hold }

// The part of the world that's in view. style.css has its shape too, as `--scene-shape`.
const left = -14.0
const top = 250.0
const width = 428.0
const height = 268.0

// The event is in pixels, and the picture may be drawn at any size.
fn in_world(event: PointerEvent) -> Point {
  vec2(left, top) + vec2(event.x, -event.y) * (width / event.width)
}

pub view Scene() {
  live basins = session.game.world.basins().filter(basin => not basin.is_taken)
  live hold = session.game.hold()
  live is_dusk = session.game.occasion.is_dusk()

  <svg
    class="scene"
    class.aiming={session.can_aim}
    viewBox="{left} {-top} {width} {height}"
    role="img"
    aria-label="The stall"
    on.pointerdown={if event.button == 0 { aiming.press(in_world(event), event.id) }}
    on.pointermove={aiming.slide(in_world(event), event.id)}
    on.pointerup={aiming.let_go(event.id)}
    on.pointercancel={aiming.let_go(event.id)}
  >
    <defs><Sheen/></defs>
    <Backdrop is_dusk={@is_dusk}/>
    <Porter phase={session.game.phase} hold={@hold}/>
    <Helper held={session.game.in_hand()?.as_held()} is_tossing={session.game.phase == :flying}/>
    for mat in Mat.all {
      <Stool x={mat.x}/>
      if @hold?.mat != mat { <Gauge mat={mat}/> }
      <StrawMat mat={mat} hold={@hold}/>
    }
    <Shelves/>
    <g class="tossed"><Pile basins={@basins}/></g>
    if session.game.in_hand() is some(dealt) {
      if session.can_aim {
        <Guide flight={toss.flight(dealt, aiming.aim, @basins)} is_dusk={@is_dusk}/>
      }
      <g class="in-hand" key={session.game.waiting().size}><Enamel basin={dealt.as_held()}/></g>
      if session.can_aim { <Handles aim={aiming.aim} held={aiming.drag?.grip}/> }
    }
  </svg>
}

view Stool(x: F64) {
  <g class="stool" transform="translate({x} {-mat_level})">
    <ellipse cy="58" rx="42" ry="3"/>
    <path class="far-legs" d="M -17 6 L -20 55 M 17 6 L 20 55"/>
    <path class="legs" d="M -27 6 L -33 57 M 27 6 L 33 57 M -30.5 38 H 30.5"/>
    <rect x="-37" y="1.8" width="74" height="6" rx="1.5"/>
  </g>
}

// A dashed line at the porter's limit, and a rod that's as tall as the stack was when it settled.
view Gauge(mat: Mat) {
  live limit = F64(session.game.occasion.limit()) / 10.0
  live is_gone = session.game.verdict(mat) == :carried
  live measured = if @is_gone { 0.0 } else { F64(session.game.height(mat)) / 10.0 }

  <g
    class="gauge gauge-{mat.name}"
    class.over={@measured > @limit}
    transform="translate({mat.x + mat_width / 2.0} {-mat_level})"
  >
    <path class="limit" d="M {-mat_width} {-@limit} H 5"/>
    if @measured > 0.0 { <path class="rod" d="M 3 0 V {-@measured} m -2 0 h 4"/> }
    if mat == :near {
      <text x={-mat_width - 2.0} y={2.0 - @limit}>"{session.game.occasion.limit() / 10} cm"</text>
    }
  </g>
}

view StrawMat(mat: Mat, hold: Hold?) {
  live transform = match hold {
    some(held) if held.mat == mat => placement(held.center, held.angle)
    else => placement(mat.center(), 0.0)
  }

  <g class="mat mat-{mat.name}" transform={@transform}>
    <rect x={-mat_width / 2.0} y="-0.8" width={mat_width} height="2.8" rx="1.2"/>
    <path d="M {1.5 - mat_width / 2.0} 0.6 h {mat_width - 3.0}"/>
  </g>
}
