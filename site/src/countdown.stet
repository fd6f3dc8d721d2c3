// The ten counts. Those to come show which hats they move, and those gone show what the player did.
import ./controls { MoveIcon }
import ./game { Move, first_count }
import ./keys
import ./play
import ./words

pub view Countdown() {
  <section class="countdown" on.keyup={keys.hear_tab_from_outside(event)}>
    <h2>"Who moves when"</h2>
    <ol>
      for count in reverse 1..=first_count {
        <li>
          if play.game.moves.get(first_count - count) is some(move) {
            <PastCount count={count} move={move}/>
          } else {
            <ComingCount count={count}/>
          }
        </li>
      }
    </ol>
  </section>
}

view PastCount(count: Int, move: Move) {
  <button class="plain past" aria-label="Go back to {count}" on.click={play.rewind_to(count)}>
    <b>"{count}"</b>
    <MoveIcon move={move}/>
    <small>{words.move_name(move)}</small>
  </button>
}

view ComingCount(count: Int) {
  <button
    class="plain"
    class.current={count == play.game.count()}
    class.peeked={play.peeked_count == count}
    aria-label={words.coming_surge(play.game.crowd, count)}
    on.click={play.peek(count)}
    on.pointermove={play.peek(count)}
    on.pointerleave={play.peek(none)}
    on.blur={play.peek(none)}
  >
    <b>"{count}"</b>
    <span class="hats">
      for hat in play.game.crowd.hats_called(count) { <span class="hat hat-{hat}">"{hat}"</span> }
    </span>
  </button>
}
