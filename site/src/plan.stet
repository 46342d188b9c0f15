// A ground plan with north at the top. One unit is a meter, and SVG's y runs south.
import ./emblems { MarkEmblem }
import ./hours
import ./nudges
import ./paint/colors
import ./pilgrimage
import ./rules/chapel { half_width }
import ./rules/glass { Figure }
import ./rules/light
import ./rules/stones { Stone }
import ./rules/windows
import ./walking

pub view Plan() {
  <svg
    class="plan"
    viewBox="-1.5 -5.7 20.2 11.4"
    role="group"
    aria-label="Plan of the chapel, with north at the top"
  >
    <Stonework/>
    <North/>
    for stone in Stone.all { <StoneButton stone={stone}/> }
    <path
      class="chalk"
      d={nudges.chalk.map(dot => "M {dot.x.to_fixed(2)} {(-dot.y).to_fixed(2)} h 0").join(" ")}
    />
    for figure in Figure.all { <Sunbeam figure={figure}/> }
    <You/>
  </svg>
}

view Stonework() {
  <rect class="walls" x="0" y={-half_width} width={chapel.length} height={2.0 * half_width}/>
  for i, edge in chapel.step_edges key i {
    <line class="step" x1={edge} x2={edge} y1={-half_width} y2={half_width}/>
  }
  for i, block in chapel.blocks key i {
    (low, high) = (block.solid.low, block.solid.high)
    if block.part == :steps or low.z > chapel.ground_height(low.xy()) + 0.01 { continue }
    <rect
      class="block"
      x={low.x}
      y={-high.y}
      width={high.x - low.x}
      height={high.y - low.y}
      rx="0.2"
    />
  }
}

// This is outside the walls, where no figure's dot can fall.
view North() {
  <g class="north" transform="translate(-1 -4)" aria-hidden="true">
    <path d="M 0 -1.2 L 0.3 -0.4 L -0.3 -0.4 Z"/>
    <text y="0.5">"N"</text>
  </g>
}

view StoneButton(stone: Stone) {
  <g
    class="stone"
    class.open={pilgrimage.chain.is_open(stone)}
    role="button"
    tabindex="0"
    aria-label="Walk to {stone.title()}"
    data-tip="Walk to {stone.title()}"
    transform="translate({stone.center.x} {-stone.center.y}) scale(0.44)"
    on.click={walking.go_to_stone(stone)}
    on.keydown.enter={walking.go_to_stone(stone)}
    on.keydown.space.prevent={walking.go_to_stone(stone)}
  >
    <circle r="1.55"/>
    <MarkEmblem mark={stone.mark}/>
  </g>
}

// A figure's window, and a line to where its light is falling.
view Sunbeam(figure: Figure) {
  live fate = light.fate(figure, hours.time)

  window = windows.plane_of(figure)
  (heart, half) = (window.origin, window.across * 0.85)
  color = colors.of_tint(figure.tint) * 255.0

  <g class="sunbeam {figure.name}" stroke="rgb({color.x} {color.y} {color.z})">
    <line
      class="window"
      x1={heart.x - half.x}
      y1={half.y - heart.y}
      x2={heart.x + half.x}
      y2={-half.y - heart.y}
    />
    if @fate is :lands(hit) | :goes_out(hit) {
      <line class="ray" x1={heart.x} y1={-heart.y} x2={hit.at.x} y2={-hit.at.y}/>
    }
    if @fate is :lands(hit) { <circle cx={hit.at.x} cy={-hit.at.y} r="0.12"/> }
  </g>
}

view You() {
  (at, yaw) = (walking.visitor.at, walking.visitor.yaw)

  <path
    class="sight"
    d="M 0 0 L 2 -1.4 A 2.44 2.44 0 0 1 2 1.4 Z"
    transform="translate({at.x} {-at.y}) rotate({-yaw.to_degrees()})"
  />

  // Everything else on the plan is round, so she's a small figure in a cloak.
  <g class="you" role="img" aria-label="You" transform="translate({at.x} {-at.y})">
    <path d="M -0.55 0.8 L -0.3 -0.1 Q 0 -0.4 0.3 -0.1 L 0.55 0.8 Z"/>
    <circle cy="-0.62" r="0.3"/>
  </g>
}
