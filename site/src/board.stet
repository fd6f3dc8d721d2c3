// The plaza, seen from above. The middle of its first spot is the origin.
import ./grid { Plaza }
import ./people { Person, spot_size }
import ./scene { Clash, Scene }

const border = 22

// The children are drawn on the paving, under the guests.
pub view Board(plaza: Plaza, scene: Scene, children: view()) {
  live corner = -spot_size / 2 - border
  live width = Int(plaza.width) * spot_size + 2 * border
  live height = Int(plaza.height) * spot_size + 2 * border

  <svg
    class="board"
    viewBox="{@corner} {@corner} {@width} {@height}"
    role="group"
    aria-label="The square"
  >
    <rect class="curb" x={@corner} y={@corner} width={@width} height={@height} rx="32"/>
    <rect
      class="bulbs"
      x={@corner + 11}
      y={@corner + 11}
      width={@width - 22}
      height={@height - 22}
      rx="22"
      pathLength="96"
    />
    <Paving plaza={plaza}/>
    children()
    for figure in scene.figures { <Person figure={figure}/> }
    for clash in scene.clashes key clash { <Spark clash={clash}/> }
  </svg>
}

view Paving(plaza: Plaza) {
  for y in 0..Int(plaza.height) {
    for x in 0..Int(plaza.width) {
      <rect
        class="stone"
        class.pale={(x + y) % 2 == 0}
        x={x * spot_size - 48}
        y={y * spot_size - 48}
        width="96"
        height="96"
        rx="14"
      />
    }
  }
}

view Spark(clash: Clash) {
  live x = (clash.one.x + clash.other.x) * spot_size / 2
  live y = (clash.one.y + clash.other.y) * spot_size / 2

  <g transform="translate({@x} {@y})">
    <path
      class="spark"
      d="M 0 -24 L 6 -10 L 21 -12 L 12 0 L 21 12 L 6 10 L 0 24 L -6 10 L -21 12 L -12 0 L -21 -12 L -6 -10 Z"
    />
  </g>
}
