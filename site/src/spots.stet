// The spots on the editor's board, each of which is a button that paints it.
import ./editing
import ./grid { Spot }
import ./people { spot_size }
import ./words

pub view Spots() {
  for y in 0..editing.draft.height() {
    for x in 0..editing.draft.width() {
      spot = Spot { x, y }
      <rect
        class="spot"
        id="spot-{x + 1}-{y + 1}"
        role="button"
        aria-label="Column {x + 1}, row {y + 1}: {editing.draft.at(spot).map(words.who) else "Empty"}"
        x={x * spot_size - spot_size / 2}
        y={y * spot_size - spot_size / 2}
        width={spot_size}
        height={spot_size}
        rx="14"
        on.click={editing.paint(spot)}
      />
    }
  }
}
