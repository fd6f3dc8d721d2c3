// What can be done with the crowd that's being played, besides playing it.
import icons { Icon }
import ./editing
import ./keys

pub view CrowdActions() {
  <div class="crowd-actions" on.keyup={keys.hear_tab(event)}>
    <button class="ghost" on.click={editing.edit_this_crowd()}>
      <Icon name={icons.pencil}/>"Edit this crowd"
    </button>
  </div>
}
