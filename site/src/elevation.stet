// A section seen end on, to scale, with a person standing in the neighbor's yard.
import ../../share/length { Length }
import ../../share/zoning { Limit, Shape }

const width = 300.0
const ground_y = 150.0
const boundary_x = 100.0
const person_inches = 68.0

// The drawing's units to an inch. It's the same for every ordinary fence, so that they compare.
fn scale_for(shapes: [Shape]) -> F64 {
  tallest = shapes.map(shape => shape.height.in_inches()).max() else 0
  farthest = shapes.map(shape => shape.setback.in_inches()).max() else 0
  min(120.0 / F64(max(tallest, 120)), 150.0 / F64(max(farthest, 150)))
}

fn scaled(length: Length, scale: F64) -> F64 { F64(length.in_inches()) * scale }

// `earlier` is drawn as an outline, to show what a revision has changed.
pub view Elevation(shape: Shape, limit: Limit?, earlier: Shape? = none) {
  live allowed = limit.map(it => Shape { height: it.max_height, setback: it.min_setback })
  live scale = scale_for([shape, @allowed else shape, earlier else shape])

  <svg viewBox="0 0 300 176" role="img" aria-label="Side view: {shape.words()}">
    if @allowed is some(allowed) { <AllowedSpace corner={allowed} scale={@scale}/> }
    <rect class="ground" y={ground_y} width={width} height="26"/>
    <line class="boundary" x1={boundary_x} x2={boundary_x} y1="0" y2="176"/>
    <text x={boundary_x - 8.0} y="167" text-anchor="end">"Next door"</text>
    <text x={boundary_x + 8.0} y="167">"Applicant's lot"</text>
    <Person scale={@scale}/>
    <Post class="fence" shape={shape} scale={@scale}/>
    if earlier is some(was) and was != shape { <Post class="earlier" shape={was} scale={@scale}/> }
    <text
      class="height"
      x={boundary_x + scaled(shape.setback, @scale) + 13.0}
      y={ground_y - scaled(shape.height, @scale) + 4.0}
    >
      {shape.height.words()}
    </text>
  </svg>
}

view AllowedSpace(corner: Shape, scale: F64) {
  left = boundary_x + scaled(corner.setback, scale)
  height = scaled(corner.height, scale)

  <rect class="allowed" x={left} y={ground_y - height} width={width - left + 1.0} height={height}/>
  <text x={width - 8.0} y={ground_y - 8.0} text-anchor="end">"Allowed"</text>
}

view Post(shape: Shape, scale: F64, ...rect) {
  height = scaled(shape.height, scale)
  <rect
    x={boundary_x + scaled(shape.setback, scale)}
    y={ground_y - height}
    width="7"
    height={height}
    ...
  />
}

// The figure is drawn in inches, from the top of its head.
view Person(scale: F64) {
  <g class="person" transform="translate(55 {ground_y - person_inches * scale}) scale({scale})">
    <circle cy="5" r="5"/>
    <path d="M-5 12h10q4 0 4 4v23h-3.5v29h-4.5v-27h-2v27h-4.5v-29h-3.5v-23q0-4 4-4z"/>
  </g>
}
