// An ending's first second. The ending covers the pad's place, so a tap or click in that second may
// have been meant for the game.
import ./controls
import ./play

const stray_press_time = 1s

// The id of the element that shows the ending.
pub const ending_id: HtmlName = "result"

// This turns false once an ending has been on the screen for its second.
pub var is_new = true

task follow_ending {
  restart on play.shown_ending

  @is_new = true
  if play.shown_ending is none { return }
  await sleep(stray_press_time)
  @is_new = false

  // An earlier scroll could have brought another button under a finger, and any scroll would move
  // tools that are in sight.
  if controls.are_tools_out_of_sight() { Window.scroll_into_view(ending_id) }
}
