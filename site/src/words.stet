// What the page says about a game.
import ./crowd { Crowd }
import ./game { Ending, Move }
import ./verdict { Verdict }

const plurals: List<Text> = [
  "ones", "twos", "threes", "fours", "fives", "sixes", "sevens", "eights", "nines", "tens",
]

pub fn move_name(move: Move) -> Text {
  match move {
    :stay => "Stand still"
    :step(direction) => "Step {direction.name}"
  }
}

pub fn coming_surge(crowd: Crowd, count: Int) -> Text {
  var names = crowd.hats_called(count).map(hat => plurals[hat - 1])
  last = names.pop() else return "On {count}, nobody else moves."
  others = if names.is_empty() { "" } else { "{names.join(", ")} and " }
  "On {count}, the {others}{last} surge."
}

pub table headline(ending: Ending) -> Str {
  :together                              => "Happy New Year!"
  :apart(1)                              => "So close!"
  :apart(_)                              => "Midnight, alone"
  :player_swept_out or :friend_swept_out => "Swept away!"
}

pub fn story(ending: Ending) -> Text {
  match ending {
    :together => "You and Robin are side by side as the clock strikes."
    :apart(steps) =>
      "The clock struck with you {steps.with_noun("step", "steps")} short of Robin’s side."
    :player_swept_out => "The crowd carried you out of the square."
    :friend_swept_out => "The crowd carried Robin out of the square."
  }
}

pub fn finding(verdict: Verdict) -> Text {
  match verdict {
    :ways(count) => "{count.with_noun("way", "ways")} to win."
    :short(steps) => "No way to Robin. At best you end {steps.with_noun("step", "steps")} short."
    :swept_out => "No way to Robin. One of you is always swept out."
  }
}
