// The spots on the board that can be clicked to make a move.
import ./game { Move, all_moves }
import ./grid { Spot }
import ./people { degrees, spot_size }
import ./play

// These are hidden from screen readers, which have the pad's buttons. During a surge they're
// unseen, but are already around the spot where it leaves the player, and can be pressed.
pub view Targets() {
  <g aria-hidden="true" class.unseen={not play.is_settled}>
    for index, move in all_moves key index {
      if play.game.crowd_after(move) is some(crowd) and crowd.spot_of(:player) is some(spot) {
        <Target move={move} spot={spot}/>
      }
    }
  </g>
}

// A step puts another target under the pointer, and a second press there stands still, however
// quick.
view Target(move: Move, spot: Spot) {
  <g
    class="target"
    role="presentation"
    class.hinted={play.hint == :make(move)}
    data-move={move.word()}
    data-allow-double-press=""
    transform="translate({spot.x * spot_size} {spot.y * spot_size})"
    on.click={play.make_move(move)}
    on.pointermove={play.aim(move)}
    on.pointerleave={play.stop_aiming(move)}
  >
    <rect x="-47" y="-47" width="94" height="94" rx="14"/>
    if move is :step(direction) {
      <path d="M -7 -14 L 8 0 L -7 14" transform="rotate({degrees(direction)})"/>
    }
  </g>
}
