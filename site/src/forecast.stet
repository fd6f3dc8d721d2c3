// Shows where the coming surge will leave the two friends.
import ./crowd { Role }
import ./game { Move }
import ./grid { Spot }
import ./keys
import ./people { spot_size }
import ./play
import ./scene

// A pad button that's been tabbed to outranks the pointer, since it's what Space would press.
live aimed_move = if keys.tabbed_order is some(:move(move)) { some(move) } else { play.aimed_move }

// A blocked step has no forecast of its own, and showing none would look safe.
live coming_move = if @aimed_move is some(move) and play.game.crowd_after(move) is not none {
  move
} else {
  Move.stay
}

pub view Forecast() {
  live scenes = scene.turn(play.game, @coming_move)

  <g class="forecast" aria-hidden="true">
    <g class="for-player"><Route spots={scene.route(@scenes, Role.player)}/></g>
    <g class="for-friend"><Route spots={scene.route(@scenes, Role.friend)}/></g>
  </g>
}

// The middle of a spot, or the place on the curb by which it's reached if it's outside the plaza.
fn point_of(spot: Spot) -> (Int, Int) {
  plaza = play.game.crowd.plaza
  (within_curb(spot.x, plaza.width), within_curb(spot.y, plaza.height))
}

fn within_curb(position: Int, size: Int) -> Int {
  min(max(position * spot_size, -spot_size / 2), size * spot_size - spot_size / 2)
}

view Route(spots: [Spot]) {
  if spots.size > 1 and spots.last() is some(end) {
    (x, y) = point_of(end)
    <polyline points={spots.map(point_of).map(point => "{point.0},{point.1}").join(" ")}/>
    if play.game.crowd.plaza.has(end) {
      <circle cx={x} cy={y} r="43"/>
    } else {
      <path class="exit" d="M {x - 14} {y - 14} l 28 28 m 0 -28 l -28 28"/>
    }
  }
}
