import random
import test_tabs { BrowserTab, css, open_tab, wait }
import ./page_helpers {
  current_count, is_at, moves_made, open_quiet_tab, open_touch_tab, play_moves, press_moves, tab_to,
}

with test_tabs

test "a key that's held down makes just one move" {
  tab = open_tab("/")
  tab.key_down("space")
  for _ in 0..3 { tab.key_repeat("space") }
  tab.key_up("space")
  expect current_count(tab) == 9
}

test "Space stands still, and doesn't also press the button that was last clicked" {
  tab = open_tab("/")
  tab.click("Step right")
  play_moves(tab, ".")
  expect moves_made(tab) == ["Step right", "Stand still"]
  expect is_at(tab, "You", 2, 2) and current_count(tab) == 8
}

test "Space presses the pad button that was tabbed to, and stands still again after an arrow key" {
  tab = open_quiet_tab("/")
  tab_to(tab, "Step right")
  play_moves(tab, ".")
  expect is_at(tab, "You", 2, 2) and current_count(tab) == 9
  play_moves(tab, ">.")
  expect is_at(tab, "You", 3, 2) and current_count(tab) == 7
}

test "Space presses Undo or How to play once it's been tabbed to, and costs no count" {
  tab = open_quiet_tab("/?city=london")
  play_moves(tab, ">>")
  tab_to(tab, "Undo")
  tab.press("space")
  expect current_count(tab) == 9 and tab.is_enabled("Redo")
  tab_to(tab, "How to play")
  tab.press("space")
  expect tab.count(css("dialog.help")) == 1 and current_count(tab) == 9
}

test "one Space too many doesn't skip an ending" {
  tab = open_quiet_tab("/")
  play_moves(tab, ">>v")
  tab_to(tab, "Stand still")
  play_moves(tab, ".......")
  expect tab.is_visible("Happy New Year!") and tab.is_focused("On to Sydney")
  tab.press("space")
  wait(1s)
  expect tab.is_visible("Happy New Year!") and tab.texts(css(".brief h2")) == ["Auckland"]
}

test "an ending's button can be tabbed to, and the next game's Space stands still" {
  tab = open_quiet_tab("/?city=new_york")
  play_moves(tab, "..")
  tab.press("tab")
  tab.press("shift+tab")
  play_moves(tab, ".")
  expect current_count(tab) == 10
  play_moves(tab, ".")
  expect current_count(tab) == 9
}

test "an ending's button isn't tabbed to just because Tab was down when it came" {
  tab = open_quiet_tab("/?city=new_york")
  press_moves(tab, "..")
  tab.key_down("tab")
  wait(1s)
  tab.key_up("tab")
  tab.press("space")
  expect tab.is_focused("Try again")
}

test "one Space too many on Undo does nothing, and so loses nothing that can be redone" {
  tab = open_quiet_tab("/")
  play_moves(tab, ">>")
  tab_to(tab, "Undo")
  play_moves(tab, "...")
  expect current_count(tab) == 10 and tab.is_enabled("Redo")
}

test "a Space that's held down does one thing, wherever the focus is or goes" {
  (label, count) = each(("Step right", 7), ("Undo", 9), ("Go back to 10", 10), ("Unmute", 8))
  tab = open_quiet_tab("/")
  play_moves(tab, "^.")
  tab_to(tab, label)
  tab.key_down("space")
  for _ in 0..3 { tab.key_repeat("space") }
  tab.key_up("space")
  expect current_count(tab) == count and tab.is_visible("Mute") == (label == "Unmute")

  tab.click("Hint")
  tab.key_down("space")
  tab_to(tab, "Go back to 10")
  tab.key_repeat("space")
  tab.key_up("space")
  expect current_count(tab) == count - 1
}

test "a Space straight after a tap doesn't press the tapped button again" {
  tab = open_touch_tab("/", is_animated: true)
  tab.tap("Unmute")
  tab.tap("Mute")
  play_moves(tab, ".")
  expect current_count(tab) == 9 and tab.is_visible("Unmute")
}

test "Space doesn't press a button that the pointer is holding down" {
  set_time_limit(120s)
  tab = open_touch_tab("/", is_animated: true)
  for label in ["Step right", "Stand still", "Undo", "Restart", "Hint", "Go back to 10", "Cities"] {
    tab.visit("/")
    play_moves(tab, "^")
    tab.hover(label)
    tab.pointer_down()
    play_moves(tab, ".")
    expect moves_made(tab) == ["Step up", "Stand still"]
    expect tab.count(css("dialog, .hinted")) == 0
    tab.pointer_up()
  }
}

test "a Tab counts before it's let go" {
  tab = open_quiet_tab("/")
  tab.focus("Step left")
  tab.key_down("tab")
  play_moves(tab, ".")
  expect moves_made(tab) == ["Step right"]
}

test "a Tab from the browser's own bar counts, though the page only hears it being let go" {
  tab = open_quiet_tab("/")
  tab.key_down("tab")
  tab.click("Hint")
  tab.focus(each("How to play", css("li:last-child button")))
  tab.key_up("tab")
  tab.press("space")
  expect current_count(tab) == 10 and tab.count(css("dialog, .peeked")) == 1
}

test "an arrow key or a click in a dialog ends the tabbing too, but Escape doesn't" {
  (step, is_tabbed) = each(
    (Step.press("a"), true),
    (Step.press("down"), false),
    (Step.click(css("dialog h2")), false),
  )
  tab = open_quiet_tab("/")
  tab_to(tab, each("How to play", "Cities"))
  tab.press("space")
  take_step([tab], step)
  tab.press("escape")
  tab.press("space")
  expect (tab.count(css("dialog")), current_count(tab)) == if is_tabbed { (1, 10) } else { (0, 9) }
}

type Step = press(Text) | click(Text) | tap(Text) | hover(Text)

fn take_step(tabs: [BrowserTab], step: Step) {
  for tab in tabs {
    match step {
      :press(key) => tab.press(key)
      :click(target) => tab.click(target)
      :tap(target) => tab.tap(target)
      :hover(target) => tab.hover(target)
    }
  }
}

const page_steps: List<Step> = [
  :press("tab"), :press("tab"), :press("tab"), :press("shift+tab"), :press("shift+tab"),
  :press("right"), :press("left"), :press("z"), :press("y"), :press("h"), :click("Restart"),
  :click("Cities"), :tap("How to play"), :tap("Hint"), :hover("Undo"),
]

const dialog_steps: List<Step> = [:press("a"), :press("down"), :click("Close"), :tap("Close")]

fn ends_tabbing(step: Step) -> Bool {
  step is :click(_) | :tap(_) or step is :press(key) and key is "left" | "right" | "down"
}

// These lose the focus when they go gray, but are still the button that was tabbed to.
table tool_key(label: Str) -> Str? {
  "Undo"    => "z"
  "Redo"    => "y"
  "Restart" => "r"
  else      => none
}

// The twin takes the same steps, except that it presses a button without using Space.
test "whatever came before, Space presses just the button that was tabbed to, or else stands still" {
  set_time_limit(120s)
  (seed, city) = each((1, "auckland"), (2, "london"), (3, "paris"), (4, "new_york"))
  var rng = random.new(seed)
  tab = open_quiet_tab("/?city={city}")
  twin = open_tab("/?city={city}", browser: "twin")
  twin.click("Mute")
  var tabbed: Text? = none
  for _ in 0..100 {
    was_over = tab.count(css(".result")) == 1
    if rng.below(3) > 0 {
      step = page_steps[rng.below(page_steps.size)]
      if step == :click("Restart") and tab.is_disabled("Restart") { continue }
      if step == :tap("Hint") and tab.is_disabled("Hint") { continue }
      take_step([tab, twin], step)
      if ends_tabbing(step) { tabbed = none }
      if step is :press("tab" | "shift+tab") {
        tabbed = if tab.count(css("button:focus")) == 1 { tab.name_of(css(":focus")) } else { none }
      }
    } else if tabbed is some(label)
        and (tool_key(label) is not none or tab.count(css("button:focus")) == 1) {
      // Sound would move the test to Chromium, so Unmute is pressed twice.
      for _ in 0..if label == "Unmute" { 2 } else { 1 } {
        tab.press("space")
        twin.press(tool_key(label) else "enter")
        expect tab.screen() == twin.screen()
      }
    } else {
      moves = moves_made(tab)
      take_step([tab, twin], :press("space"))
      expect moves_made(tab) == if was_over { moves } else { moves + ["Stand still"] }
      expect tab.count(css("dialog")) == 0
    }

    if tab.count(css("dialog")) == 1 {
      // Tabbing in a dialog isn't tabbing to the button that opened it.
      if tab.count(css("dialog.tour")) == 1 { take_step([tab, twin], :press("tab")) }
      step = dialog_steps[rng.below(dialog_steps.size)]
      take_step([tab, twin], step)
      if ends_tabbing(step) { tabbed = none }
      if step is :press(_) { take_step([tab, twin], :press("escape")) }
    }

    wait(1s)
    if not was_over and tab.count(css(".result")) == 1 { tabbed = none }
  }
}
