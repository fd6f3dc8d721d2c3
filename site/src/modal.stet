// A dialog with a title and a Close button.
import icons { Icon }
import widgets/dialog
import ./keys

// It keeps its keys and clicks from the page, but they still decide what Space does afterward.
pub view Modal(title: Str, subtitle: Str? = none, on.close, children: view(), ...dialog) {
  <dialog.Dialog
    on.close={on.close()}
    on.keydown={keys.hear_arrow(event)}
    on.pointerdown={keys.stop_tabbing()}
    ...
  >
    <header>
      if subtitle is some(line) {
        <hgroup><h2>{title}</h2><p>{line}</p></hgroup>
      } else {
        <h2>{title}</h2>
      }
      <button class="ghost icon" aria-label="Close" on.click={on.close()}>
        <Icon name={icons.x}/>
      </button>
    </header>
    children()
  </dialog.Dialog>
}
