// Draws basins. The picture is in centimeters like the world, but its y points down.
import vectors { vec2 }
import ./basin { Basin, Point, Width, depth, profile }

pub fn svg_point(point: Point) -> Text { "{point.x.to_fixed(2)},{(0.0 - point.y).to_fixed(2)}" }

pub fn svg_points(points: [Point]) -> Text { points.map(svg_point).join(" ") }

// The transform for something that's drawn around the origin.
pub fn placement(center: Point, angle: F64) -> Text {
  "translate({svg_point(center)}) rotate({(0.0 - angle.to_degrees()).to_fixed(2)})"
}

pub view Enamel(basin: Basin) {
  <g class="basin size-{basin.width}" transform={placement(basin.center, basin.angle)}>
    <Cutaway width={basin.width} angle={basin.angle}/>
  </g>
}

// The widest are drawn first, so that they don't hide what they hold.
pub view Pile(basins: [Basin]) {
  for i, basin in basins.sorted_by(basin => -basin.width) key i { <Enamel basin={basin}/> }
  for i, basin in basins key i { <Wall basin={basin}/> }
}

// Just the metal. Drawn over a whole pile, it shows a rim that another basin's glaze would hide.
view Wall(basin: Basin) {
  <g class="size-{basin.width}" transform={placement(basin.center, basin.angle)}>
    <Metal width={basin.width}/>
  </g>
}

// The near half is cut away, which shows what's inside. The width is turned back by the basin's
// angle, since an upside-down 68 would read as 89.
view Cutaway(width: Width, angle: F64) {
  live corners = profile(width)
  live wall = svg_points(@corners)
  live (across, deep) = (F64(width), depth(width))
  live rim = @corners[5]

  <polygon class="glaze" points={@wall}/>
  <polygon points={@wall} fill="url(#sheen)"/>
  <path class="band" d="M {0.6 - @rim.x} {2.3 - @rim.y} H {@rim.x - 0.6}"/>
  for i, side in [-1.0, 1.0] key i {
    <Flower x={side * 0.25 * @across} y={-0.1 * @deep} size={0.017 * @across}/>
  }
  <ellipse class="chip-mark" cx={0.36 * @across} cy={-0.38 * @deep} rx="1" ry="0.6"/>
  <text transform={placement(vec2(0.0, 0.1 * @deep), -angle)} font-size={0.42 * @deep + 1.5}>
    "{width}"
  </text>
  <path class="far-rim" d="M {-@rim.x} {-@rim.y} H {@rim.x}"/>
  <Metal width={width}/>
}

// This line is exactly the shape that the physics uses.
view Metal(width: Width) {
  live corners = profile(width)

  <polyline class="wall" points={svg_points(@corners)}/>
  for i, rim in [@corners[0], @corners[5]] key i {
    <circle class="bead" cx={rim.x} cy={-rim.y} r="0.8"/>
  }
}

view Flower(x: F64, y: F64, size: F64) {
  <g class="flower" transform="translate({x} {y}) scale({size})">
    for petal in 0..5 {
      <circle cy="-1.6" r="1.15" transform="rotate({72 * petal})"/>
    }
    <circle class="heart" r="0.85"/>
  </g>
}

// The shine that every basin refers to. It's drawn once, in the scene.
pub view Sheen() {
  <linearGradient id="sheen">
    <stop offset="0" stop-color="#10142e" stop-opacity="0.3"/>
    <stop offset="0.22" stop-color="#10142e" stop-opacity="0"/>
    <stop offset="0.62" stop-color="#fff" stop-opacity="0.1"/>
    <stop offset="0.8" stop-color="#fff" stop-opacity="0.55"/>
    <stop offset="1" stop-color="#10142e" stop-opacity="0.15"/>
  </linearGradient>
}
