// The draft that's being edited, and the ways to change it.
import storage
import extra/undo
import ./crowd { Hat, Role }
import ./draft { Draft, Refusal }
import ./grid { Direction, Spot }
import ./link
import ./venue

// It's saved as it's spelled in an address, since that spelling never changes.
live saved = storage.slot("draft", "", on.outside_change: forget_edits())

pub live draft = link.read_draft(@saved.value) else Draft.first()

// Who a spot is painted with. The eraser is none.
pub var brush: Role? = Role.reveler(2, :right)

// The reveler's brush keeps these while another is in use.
pub var hat: Hat = 2
pub var facing = Direction.right

// Why the latest edit was refused, until something else is done.
pub var refusal: Refusal? = none

// It would otherwise forget all but the latest thousand edits.
var history = undo.History<Draft>.new(max_steps: Size.largest())

pub live can_undo = @history.can_undo()
pub live can_redo = @history.can_redo()

task follow_venue {
  restart on venue.is_editing

  @refusal = none
}

pub fn drop_refusal() { @refusal = none }

pub fn pick(brush: Role?) {
  @brush = brush
  @refusal = none
  if brush is some(:reveler(hat, facing)) { (@hat, @facing) = (hat, facing) }
}

pub fn paint(spot: Spot) {
  brush_in_hand = @brush
  attempt(it => it.painted(brush_in_hand, spot))
}

pub fn add_row() { attempt(it => it.with_row()) }
pub fn remove_row() { attempt(it => it.without_row()) }
pub fn add_column() { attempt(it => it.with_column()) }
pub fn remove_column() { attempt(it => it.without_column()) }

pub fn edit_this_crowd() {
  start = Draft.from_crowd(venue.puzzle.crowd) else panic("the editor can hold every crowd")
  attempt(_ => start)
  venue.open_editor()
}

fn attempt(make_edit: fn(Draft) -> Draft fails Refusal) {
  next = make_edit(@draft) catch refusal {
    @refusal = refusal
    return
  }

  @refusal = none
  if next == @draft { return }
  @history.record(@draft)
  save(next)
}

pub fn take_back() {
  var restored = copy @draft
  if @history.undo(edit restored) { save(restored) }
}

pub fn redo() {
  var restored = copy @draft
  if @history.redo(edit restored) { save(restored) }
}

// If another tab has saved unheard, its draft wins, since this edit was meant for an older one.
fn save(next: Draft) {
  @refusal = none
  (shown, text) = (@saved.value, link.spell(next))
  @saved.change(newest => if newest == shown { newest = copy text })
}

// Once another tab has changed the draft, an Undo here would erase that.
fn forget_edits() {
  @history.clear()
  @refusal = none
}
