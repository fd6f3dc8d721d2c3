// The buttons that play the game.
import icons { Icon }
import page
import ./game { Move, all_moves }
import ./keys { Order }
import ./play
import ./words

pub view MoveIcon(move: Move) {
  <Icon
    name={match move {
      :stay => icons.circle_dot
      :step(:left) => icons.arrow_left
      :step(:right) => icons.arrow_right
      :step(:up) => icons.arrow_up
      :step(:down) => icons.arrow_down
    }}
  />
}

// A blocked step is dimmed and not disabled, so that it keeps the focus and can say what's wrong.
pub view Pad() {
  <div class="pad" role="group" aria-label="Your move">
    for index, move in all_moves key index {
      <button
        data-move={move.word()}
        class.blocked={play.game.crowd_after(move) is none}
        class.hinted={play.hint == :make(move)}
        aria-label={words.move_name(move)}
        on.click={
          play.make_move(move)

          // A mouse or the focus is still on this button afterward, but a finger or a pen has gone.
          if not (event.touch or event.pen) { play.aim(move) }
        }
        on.pointermove={play.aim(move)}
        on.pointerleave={play.stop_aiming(move)}
        on.focusin={keys.hear_focus(event, :move(move))}
        on.blur={play.stop_aiming(move)}
      >
        <MoveIcon move={move}/>
        if move == :stay { <small>"Stand"</small> }
      </button>
    }
  </div>
}

pub view Tools() {
  <div class="tools">
    <Tool order={:undo} disabled={not play.can_undo}>
      <Icon name={icons.undo_2}/>"Undo"
    </Tool>
    <Tool order={:redo} disabled={not play.can_redo}>
      <Icon name={icons.redo_2}/>"Redo"
    </Tool>
    <Tool order={:restart} disabled={not play.can_undo}>
      <Icon name={icons.rotate_ccw}/>"Restart"
    </Tool>
    <Tool order={:hint} disabled={play.is_celebrating}>
      <Icon name={icons.lightbulb}/>"Hint"
    </Tool>
  </div>
}

pub fn are_tools_out_of_sight() -> Bool {
  tools = page.rect(".tools") else return false
  tools.y >= F64(Window.size().1) or tools.y + tools.height <= 0.0
}

view Tool(order: Order, disabled: Bool, children: view()) {
  <button
    class="ghost"
    disabled={disabled}
    on.click={keys.obey(order)}
    on.focusin={keys.hear_focus(event, order)}
  >
    children()
  </button>
}
