// The draft that's being edited, and the ways to change it.
import storage
import ./crowd { Hat, Role }
import ./draft { Draft, Refusal }
import ./grid { Direction, Spot }
import ./link

// It's saved as it's spelled in an address, since that spelling never changes.
live saved = storage.slot("draft", "")

pub live draft = link.read_draft(@saved.value) else Draft.first()

// Who a spot is painted with. The eraser is none.
pub var brush: Role? = Role.reveler(2, :right)

// The reveler's brush keeps these while another is in use.
pub var hat: Hat = 2
pub var facing = Direction.right

// Why the latest edit was refused, until something else is done.
pub var refusal: Refusal? = none

pub fn pick(brush: Role?) {
  @brush = brush
  @refusal = none
  if brush is some(:reveler(hat, facing)) { (@hat, @facing) = (hat, facing) }
}

pub fn paint(spot: Spot) {
  next = @draft.painted(@brush, spot) catch refusal {
    @refusal = refusal
    return
  }

  @refusal = none
  if next != @draft { @saved.set(link.spell(next)) }
}
