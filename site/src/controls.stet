// The buttons that play the game.
import icons { Icon }
import ./game { Move, all_moves }
import ./play
import ./words

pub view MoveIcon(move: Move) {
  <Icon
    name={match move {
      :stay => icons.circle_dot
      :step(:left) => icons.arrow_left
      :step(:right) => icons.arrow_right
      :step(:up) => icons.arrow_up
      :step(:down) => icons.arrow_down
    }}
  />
}

// A blocked step is dimmed and not disabled, so that it keeps the focus and can say what's wrong.
pub view Pad() {
  <div class="pad" role="group" aria-label="Your move">
    for index, move in all_moves key index {
      <button
        data-move={move.word()}
        class.blocked={play.game.crowd_after(move) is none}
        class.hinted={play.hint == :make(move)}
        aria-label={words.move_name(move)}
        on.click={
          play.make_move(move)

          // A mouse or the focus is still on this button afterward, but a finger or a pen has gone.
          if not (event.touch or event.pen) { play.aim(move) }
        }
        on.pointermove={play.aim(move)}
        on.pointerleave={play.stop_aiming(move)}
        // This hears the Tab that brought the focus here. on.focus would also hear a tap, and a
        // return from another window.
        on.keyup={if event.key == "Tab" { play.aim(move) }}
        on.blur={play.stop_aiming(move)}
      >
        <MoveIcon move={move}/>
        if move == :stay { <small>"Stand"</small> }
      </button>
    }
  </div>
}

pub view Tools() {
  <div class="tools">
    <button class="ghost" disabled={not play.can_undo} on.click={play.take_back()}>
      <Icon name={icons.undo_2}/>"Undo"
    </button>
    <button class="ghost" disabled={not play.can_redo} on.click={play.redo()}>
      <Icon name={icons.redo_2}/>"Redo"
    </button>
    <button class="ghost" disabled={not play.can_undo} on.click={play.start_over()}>
      <Icon name={icons.rotate_ccw}/>"Restart"
    </button>
    <button class="ghost" disabled={play.is_celebrating} on.click={play.ask_for_hint()}>
      <Icon name={icons.lightbulb}/>"Hint"
    </button>
  </div>
}
