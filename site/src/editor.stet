// The editor's layout.
import ./board { Board }
import ./brushes { Brushes }
import ./crowd { Crowd }
import ./editing
import ./game { first_count }
import ./scene { Figure, Scene }
import ./spots { Spots }
import ./verdict
import ./words

pub view Editor() {
  live crowd = editing.draft.crowd()
  live found = verdict.verdict_on(@crowd)
  live can_be_won = @found is :ways(_)

  <main class="editor">
    <h2 tabindex="-1" autofocus>"Your crowd"</h2>
    <p class="verdict" class.winnable={@can_be_won} role="status">{words.finding(@found)}</p>
    <div class="stage">
      <Board plaza={@crowd.plaza} scene={start_of(@crowd)}><Spots/></Board>
    </div>
    <Brushes/>
    <p class="remark" class.refused={editing.refusal is not none} aria-live="polite">
      if editing.refusal is some(refusal) {
        {words.reason(refusal)}
      } else {
        "Pick a brush, and then spots."
      }
    </p>
  </main>
}

// A guest is known by their spot here, so that painting one doesn't shuffle the others.
fn start_of(crowd: Crowd) -> Scene {
  start = scene.before_count(crowd, first_count)
  Scene {
    ..start,
    figures: start.figures.map(it => Figure { ..it, id: it.spot.y * 10 + it.spot.x }),
  }
}
