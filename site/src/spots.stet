// The spots on the editor's board, each of which is a button that paints it.
import ./editing
import ./editor_keys
import ./grid { Spot }
import ./people { spot_size }
import ./words

pub view Spots() {
  for y in 0..editing.draft.height() {
    for x in 0..editing.draft.width() {
      spot = Spot { x, y }
      <rect
        class="spot"
        id={editor_keys.id_of(spot)}
        role="button"
        tabindex={if spot == editor_keys.cursor { 0 } else { -1 }}
        aria-label="Column {x + 1}, row {y + 1}: {editing.draft.at(spot).map(words.who) else "Empty"}"
        x={x * spot_size - spot_size / 2}
        y={y * spot_size - spot_size / 2}
        width={spot_size}
        height={spot_size}
        rx="14"
        on.click={editing.paint(spot)}
        on.keydown.enter={editing.paint(spot)}
        on.keydown.space.prevent={editing.paint(spot)}
        on.focus={editor_keys.hear_focus(spot)}
      />
    }
  }
}
