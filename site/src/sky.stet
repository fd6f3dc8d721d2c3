// The view over the plaza: the town, the countdown's dial and, after a win, the fireworks.
import random
import ./game { first_count }
import ./skyline { half_width }
import ./tour { City }

const height = 200
const stars = scatter_stars()

fn scatter_stars() -> Text {
  var rng = random.new(12)
  var path = ""
  for _ in 0..180 {
    path.add("M{rng.between(-half_width, half_width)} {rng.between(-height, -70)}h0")
  }

  path
}

pub view Sky(city: City, count: Int, is_celebrating: Bool) {
  live town = skyline.rooftops(city.number())

  <svg
    class="sky"
    viewBox="{-half_width} {-height} {2 * half_width} {height}"
    preserveAspectRatio="xMidYMax slice"
    aria-hidden="true"
  >
    <path class="stars" d={stars}/>
    if is_celebrating { <Fireworks/> }
    <path class="walls" d={@town.walls}/>
    <path class="windows" d={@town.windows}/>
    <path class="landmark" transform="translate(175 0)" d={skyline.landmark(city)}/>
    <Dial count={count}/>
  </svg>
}

view Dial(count: Int) {
  <g class="tower" transform="translate(0 -84)">
    <path class="mast" d="M -16 84 L -6 50 H 6 L 16 84 Z"/>
    <circle class="dial" r="61"/>
    for second in 0..first_count {
      <circle
        class="bulb"
        class.lit={second < count}
        cy="-51"
        r="4"
        transform="rotate({second * -36})"
      />
    }
    if count == 0 {
      <text class="count midnight" y="10">"12:00"</text>
    } else {
      <text class="count" y="22" key={count}>"{count}"</text>
    }
  </g>
}

view Fireworks() {
  for shell in 0..16 {
    <g
      class="hat-{shell % 9 + 2}"
      transform="translate({shell * 110 - 825} {-105 - shell * 37 % 55})"
    >
      <g class="firework" style.animation-delay="{-(shell * 530 % 1900)}ms">
        <circle r="56" pathLength="22"/>
        <circle r="38" pathLength="15"/>
        <circle r="20" pathLength="9"/>
      </g>
    </g>
  }
}

pub view Confetti() {
  <div class="confetti" aria-hidden="true">
    for piece in 0..70 {
      <i
        class="hat-{piece % 10 + 1}"
        style.left="{piece * 37 % 100}%"
        style.animation-delay="{-(piece * 811 % 6000)}ms"
        style.animation-duration="{4000 + piece * 97 % 2000}ms"
      ></i>
    }
  </div>
}
