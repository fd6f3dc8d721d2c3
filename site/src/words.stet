// What the page says about a game or a draft.
import ./crowd { Crowd, Role }
import ./draft { Refusal }
import ./game { Ending, Move }
import ./verdict { Verdict }

const plurals: List<Text> = [
  "ones", "twos", "threes", "fours", "fives", "sixes", "sevens", "eights", "nines", "tens",
]

pub fn who(role: Role) -> Text {
  match role {
    :player => "You"
    :friend => "Robin"
    :reveler(hat, facing) => "Hat {hat} facing {facing.name}"
  }
}

pub fn move_name(move: Move) -> Text {
  match move {
    :stay => "Stand still"
    :step(direction) => "Step {direction.name}"
  }
}

pub fn coming_surge(crowd: Crowd, count: Int) -> Text {
  var names = crowd.hats_called(count).map(hat => plurals[hat - 1])
  last = names.pop() else return "On {count}, nobody else moves."
  others = if names.is_empty() { "" } else { "{names.join(", ")} and " }
  "On {count}, the {others}{last} surge."
}

pub table headline(ending: Ending) -> Str {
  :together                              => "Happy New Year!"
  :apart(1)                              => "So close!"
  :apart(_)                              => "Midnight, alone"
  :player_swept_out or :friend_swept_out => "Swept away!"
}

pub fn story(ending: Ending) -> Text {
  match ending {
    :together => "You and Robin are side by side as the clock strikes."
    :apart(steps) =>
      "The clock struck with you {steps.with_noun("step", "steps")} short of Robin’s side."
    :player_swept_out => "The crowd carried you out of the square."
    :friend_swept_out => "The crowd carried Robin out of the square."
  }
}

pub fn finding(verdict: Verdict) -> Text {
  match verdict {
    :ways(count) => "{count.with_noun("way", "ways")} to win."
    :short(steps) => "No way to Robin. At best you end {steps.with_noun("step", "steps")} short."
    :swept_out => "No way to Robin. One of you is always swept out."
  }
}

// This follows the finding.
pub const standing_still_wins = "But standing still wins, so it can’t be played."

pub table reason(refusal: Refusal) -> Str {
  :friend_covered   => "You and Robin can’t be covered."
  :friend_erased    => "You and Robin can’t be erased."
  :not_player_side  => "You start in one of the first two columns."
  :not_friend_side  => "Robin starts in one of the last two columns."
  :spot_taken       => "That spot is taken. Pick a free one."
  :too_many_columns => "The square can have 9 columns at most."
  :too_few_columns  => "The square needs at least 5 columns."
  :too_many_rows    => "The square can have 7 rows at most."
  :too_few_rows     => "The square needs at least 3 rows."
  :friend_in_row    => "You or Robin would go with the bottom row."
}
