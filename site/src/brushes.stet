// The editor's brushes. Picking a hat or a facing picks the reveler too.
import icons { Icon }
import ./controls { MoveIcon }
import ./crowd { Role }
import ./editing
import ./grid { Direction, Spot }
import ./people { Person }
import ./scene { Figure }

pub view Brushes() {
  <section class="brushes" aria-label="Brushes">
    <div class="kinds">
      <Brush label="You" brush={Role.player}/>
      <Brush label="Robin" brush={Role.friend}/>
      <Brush label="Eraser" brush={none}/>
      <Brush label="Reveler" brush={Role.reveler(editing.hat, editing.facing)}/>
    </div>
    <div class="hats">
      for hat in 1..=10 {
        <Choice label="Hat {hat}" brush={Role.reveler(hat, editing.facing)}>
          <span class="hat hat-{hat}">"{hat}"</span>
        </Choice>
      }
    </div>
    <div class="facings">
      for facing in Direction.all {
        <Choice label="Facing {facing.name}" brush={Role.reveler(editing.hat, facing)}>
          <MoveIcon move={:step(facing)}/>
        </Choice>
      }
    </div>
  </section>
}

view Brush(label: Str, brush: Role?) {
  <Choice label={label} brush={brush}>
    if brush is some(role) {
      <svg class="sample" viewBox="-50 -50 100 100" aria-hidden="true">
        <Person figure={Figure { id: 0, role, spot: Spot { x: 0, y: 0 }, pose: :waiting }}/>
      </svg>
    } else {
      <span class="sample"><Icon name={icons.eraser}/></span>
    }
    <small>{label}</small>
  </Choice>
}

view Choice(label: Str, brush: Role?, children: view()) {
  <button aria-label={label} aria-pressed={editing.brush == brush} on.click={editing.pick(brush)}>
    children()
  </button>
}
