// The editor's layout.
import icons { Icon }
import ./appraisal { Appraisal }
import ./board { Board }
import ./brushes { Brushes }
import ./crowd { Crowd }
import ./editing
import ./game { first_count }
import ./scene { Figure, Scene }
import ./sharing { CopyLink }
import ./spots { Spots }
import ./venue
import ./words

pub view Editor() {
  live crowd = editing.draft.crowd()
  live found = Appraisal.of(@crowd)

  <main class="editor">
    <h2 tabindex="-1" autofocus>"Your crowd"</h2>
    <p class="verdict" class.playable={@found.can_be_played()} role="status">
      {words.finding(@found.verdict)}
      if @found.is_won_by_standing_still {
        <span>" {words.standing_still_wins}"</span>
      }
    </p>
    <Actions can_be_played={@found.can_be_played()}/>
    <Sizes/>
    <div class="stage">
      <Board plaza={@crowd.plaza} scene={start_of(@crowd)}><Spots/></Board>
    </div>
    <Brushes/>
    <p class="key-note">"Arrow keys choose a spot, and Space paints it. Z undoes, and Y redoes."</p>
    <p class="remark" class.refused={editing.refusal is not none} aria-live="polite">
      if editing.refusal is some(refusal) {
        {words.reason(refusal)}
      } else if sharing.is_copied {
        "Link copied."
      } else {
        "Pick a brush, and then spots."
      }
    </p>
  </main>
}

view Actions(can_be_played: Bool) {
  <div class="actions">
    <button
      class="primary"
      disabled={not can_be_played}
      on.click={venue.throw_private_party(editing.draft)}
    >
      <Icon name={icons.play}/>"Play"
    </button>
    <CopyLink class="share" query={venue.own_query(editing.draft)} disabled={not can_be_played}/>
    <button class="ghost" disabled={not editing.can_undo} on.click={editing.take_back()}>
      <Icon name={icons.undo_2}/>"Undo"
    </button>
    <button class="ghost" disabled={not editing.can_redo} on.click={editing.redo()}>
      <Icon name={icons.redo_2}/>"Redo"
    </button>
  </div>
}

view Sizes() {
  <div class="sizes">
    <Stepper
      noun="column"
      count={editing.draft.width()}
      on.remove={editing.remove_column()}
      on.add={editing.add_column()}
    />
    <Stepper
      noun="row"
      count={editing.draft.height()}
      on.remove={editing.remove_row()}
      on.add={editing.add_row()}
    />
  </div>
}

// Its buttons aren't disabled at the limits, so that they keep the focus and can say what's wrong.
view Stepper(noun: Str, count: Int, on.remove, on.add) {
  <div class="size">
    <button aria-label="Remove a {noun}" on.click={on.remove()}><Icon name={icons.minus}/></button>
    <span aria-live="polite">"{count} {noun}s"</span>
    <button aria-label="Add a {noun}" on.click={on.add()}><Icon name={icons.plus}/></button>
  </div>
}

// A guest is known by their spot here, so that painting one doesn't shuffle the others.
fn start_of(crowd: Crowd) -> Scene {
  start = scene.before_count(crowd, first_count)
  Scene {
    ..start,
    figures: start.figures.map(it => Figure { ..it, id: it.spot.y * 10 + it.spot.x }),
  }
}
