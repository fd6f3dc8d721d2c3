// The game that's being played, and the ways to change it.
import extra/undo
import ./game { Game, Move, first_count }
import ./hints { Hint }
import ./scene { Scene }
import ./sound
import ./venue

const scene_time = 260ms

pub var game = Game(venue.puzzle.crowd)

// Whether the player has tried a step that can't be taken, and has had no move or hint since.
pub var was_blocked = false

// The move that the pointer is over, or whose button was last pressed.
pub var aimed_move: Move? = none

// A later count whose revelers are lit up in place of the coming one's.
pub var peeked_count: Int? = none

pub var hint: Hint? = none

var history = undo.History<Game>.new()

// A move changes the game at once, and the picture catches up a scene at a time. So nothing has to
// wait for the crowd, and a turn that's interrupted just skips to its end.
var passing_scene: Scene? = none

pub live shown =
  @passing_scene else scene.before_count(@game.crowd, @peeked_count else @game.count())

pub live called_count = @passing_scene?.count else @game.count()
pub live is_settled = @passing_scene is none
pub live shown_ending = if @is_settled { @game.ending() } else { none }
live is_won = @game.ending() == :together
pub live is_celebrating = @is_won and @is_settled
pub live can_undo = @history.can_undo()
pub live can_redo = @history.can_redo()

// Whatever is pressed, the game is one that these moves really lead to from the checked crowd.
tested claim Game(venue.puzzle.crowd).after_all(@game.moves) == @game

// A private party may have a city's very crowd, and its moves mustn't count toward that city.
task follow_venue {
  restart on venue.here, venue.is_editing

  clear_turn()
  @history.clear()
  @game = Game(venue.puzzle.crowd)
}

task play_ending {
  restart on @shown_ending

  if @shown_ending is some(ending) { await sound.play_tune(ending) }
}

pub fn aim(move: Move) { @aimed_move = move }

pub fn stop_aiming(move: Move) {
  if @aimed_move == move { @aimed_move = none }
}

pub fn peek(count: Int?) { @peeked_count = count }

pub fn make_move(move: Move) {
  if @game.ending() is not none { return }
  next = @game.after(move) else {
    @was_blocked = true
    return
  }

  clear_turn()
  venue.drop_notice()
  sound.call(@game.count())
  show_turn(scene.turn(@game, move))
  @history.record(replace(edit @game, next))
  if @is_won { venue.mark_solved() }
}

action show_turn(scenes: List<Scene>) {
  restart if running

  for next in scenes {
    @passing_scene = next
    await sleep(scene_time)
  }

  @passing_scene = none
}

// Goes back to just before this count. The later moves can be redone.
pub fn rewind_to(count: Int) {
  if not @can_undo { return }
  clear_turn()
  for _ in @game.count()..count { @history.undo(edit @game) }
}

pub fn take_back() { rewind_to(@game.count() + 1) }

pub fn start_over() { rewind_to(first_count) }

pub fn redo() {
  if not @can_redo { return }
  clear_turn()
  @history.redo(edit @game)
}

pub fn ask_for_hint() {
  if @is_won { return }
  clear_turn()
  @hint = hints.hint_after(venue.puzzle, @game.moves)
}

// Drops whatever was only about the position that's being left.
fn clear_turn() {
  show_turn.stop()
  @passing_scene = none
  @was_blocked = false
  @aimed_move = none
  @hint = none
  @peeked_count = none
}
