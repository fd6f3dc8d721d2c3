// A dialog keeps its keys and clicks from the page, but they still decide what Space does
// afterward.
import widgets/dialog
import ./keys

pub view Modal(on.close, children: view(), ...dialog) {
  <dialog.Dialog
    on.close={on.close()}
    on.keydown={keys.hear_arrow(event)}
    on.pointerdown={keys.stop_tabbing()}
    ...
  >
    children()
  </dialog.Dialog>
}
