// Draws the helper and the porter.
import vectors { vec2 }
import ./basin { Basin, Point, heading }
import ./enamel { svg_point }
import ./phase { Phase }
import ./porter
import ./stall { mat_level, mat_width }
import ./world { Hold }

const shoulder: Point = vec2(23.0, 98.0)

// Where the porter waits, out of the picture.
const wings = 470.0

// An arm that sags at the elbow.
view Arm(from: Point, to: Point, sag: Point) {
  <path class="arm" d="M {svg_point(from)} Q {svg_point(from.mix(to, 0.5) + sag)} {svg_point(to)}"/>
  <circle class="skin" cx={to.x} cy={-to.y} r="3.4"/>
}

// She holds a basin by its two nearest corners. With nothing to hold, her hands follow it through.
fn hands(held: Basin?, is_tossing: Bool) -> (Point, Point) {
  if is_tossing { return (vec2(52.0, 132.0), vec2(60.0, 122.0)) }
  basin = held else return (vec2(27.0, 62.0), vec2(31.0, 65.0))
  corners = basin.outline().sorted_by(corner => (corner - shoulder).length())
  (corners[1], corners[0])
}

pub view Helper(held: Basin?, is_tossing: Bool) {
  live (far_hand, near_hand) = hands(held, is_tossing)

  <g class="helper">
    <ellipse class="shadow" cx="17" cy="1" rx="22" ry="2.6"/>
    <g class="far"><Arm from={shoulder} to={@far_hand} sag={vec2(7.0, -9.0)}/></g>
    <path class="leg" d="M 11 -40 L 6 -4 M 22 -40 L 27 -4"/>
    <path class="shoe" d="M 4.5 -2 h 7 M 25.5 -2 h 7"/>
    <path class="dress" d="M 9 -101 Q 17 -107 25 -101 L 28 -76 L 36 -34 Q 17 -28 -3 -34 L 6 -76 Z"/>
    <path class="apron" d="M 14 -77 H 28.2 L 34.6 -41 Q 24 -37 13 -39 Z"/>
    <path class="sash" d="M 6 -76 H 28 M 6 -76 q -7 2 -8 11 M 6 -76 q -2 5 -1 12"/>
    <rect class="skin" x="13.5" y="-109" width="6" height="7" rx="2"/>
    <g transform="translate(15 -117) rotate(-10)">
      <circle class="skin" r="11"/>
      <path class="scarf" d="M 9.5 -7 A 12.4 12.4 0 1 0 -7 10 Q -2 -3 9.5 -7 Z"/>
      <path class="scarf" d="M -10 4 l -9 -2 l 2 7 Z M -10 5 l -6 10 l 7 -1 Z"/>
      <circle class="eye" cx="6" cy="-0.5" r="1.15"/>
      <circle class="cheek" cx="2.5" cy="4" r="2.2"/>
      <path class="smile" d="M 5.5 5.5 q 2.2 1 3.6 -0.6"/>
    </g>
    <Arm from={shoulder - vec2(5.0, 1.0)} to={@near_hand} sag={vec2(6.0, -12.0)}/>
  </g>
}

// He stands behind the mat that he's trying. His position eases in CSS, which is how he walks.
pub view Porter(phase: Phase, hold: Hold?) {
  live x = if phase is :lifting(mat, _) | :carrying(mat, _) { mat.x } else { wings }
  live level = match phase {
    :carrying(_, ticks) => porter.board_level(ticks)
    else => hold?.center.y else mat_level
  }

  live center = vec2(0.0, @level)
  live reach = heading(hold?.angle else 0.0) * (mat_width / 2.0 - 2.0)

  <g class="porter" style.translate="{@x}px">
    <path class="leg" d="M -9 -72 L -11 -8 M 9 -72 L 11 -8"/>
    <path class="shoe" d="M -18 -4 h 9 M 9 -4 h 9"/>
    <path class="shirt" d="M -22 -126 Q 0 -136 22 -126 L 20 -68 H -20 Z"/>
    <path class="vest" d="M -21 -127 L -8 -131 L -4 -68 H -20 Z M 21 -127 L 8 -131 L 4 -68 H 20 Z"/>
    for i, side in [-1.0, 1.0] key i {
      <Arm
        from={vec2(side * 22.0, 122.0)}
        to={@center + @reach * side}
        sag={vec2(side * 14.0, 2.0)}
      />
    }
    <g transform="translate(0 -143)">
      <circle class="skin" r="12.5"/>
      <path class="cap" d="M -13 -4.5 A 13.4 13.4 0 0 1 13 -4.5 Z M -16 -5.5 h 32 v 2.4 h -32 Z"/>
      <circle class="eye" cx="-4.5" cy="1" r="1.2"/>
      <circle class="eye" cx="4.5" cy="1" r="1.2"/>
      <path class="eye" d="M 0 4.5 q -5 -1 -8 4 q 5 1 8 -1.5 q 3 2.5 8 1.5 q -3 -5 -8 -4 Z"/>
    </g>
  </g>
}
