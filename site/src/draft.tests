import ./helpers { crowd_of, draft_of, sketch_of }
import ./party { Party, Turnout }
import ./tour { City }

const small = draft_of("2> . . 3v 4< / P . . 5^ F / . . . 6> .")

fn drawing(draft: Draft) -> Text { sketch_of(draft.crowd()) }

test "the first draft has only the two friends, in row 3 of 5" {
  bare = ". . . . . . ."
  expect drawing(Draft.first()) == "{bare} / {bare} / P . . . . . F / {bare} / {bare}"
}

test "a reveler replaces a reveler, and the eraser removes one" {
  spot = Spot { x: 3, y: 0 }
  expect drawing(small.painted(:reveler(10, :left), spot))
    == "2> . . 10< 4< / P . . 5^ F / . . . 6> ."
  expect drawing(small.painted(none, spot)) == "2> . . . 4< / P . . 5^ F / . . . 6> ."
}

test "a friend can't be covered or erased" {
  spot = Spot { x: each(0, 4), y: 1 }
  expect small.painted(:reveler(2, :up), spot) fails :friend_covered
  expect small.painted(none, spot) fails :friend_erased
}

test "a friend moves only to a free spot on their own side" {
  moved = small.painted(:player, Spot { x: 0, y: 2 }).painted(:friend, Spot { x: 4, y: 2 })
  expect drawing(moved) == "2> . . 3v 4< / . . . 5^ . / P . . 6> F"
  expect small.painted(:player, Spot { x: each(2, 4), y: 2 }) fails :not_player_side
  expect small.painted(:friend, Spot { x: each(0, 2), y: 1 }) fails :not_friend_side
  expect small.painted(:player, Spot { x: 0, y: 0 }) fails :spot_taken
  expect small.painted(:friend, Spot { x: each(3, 4), y: 0 }) fails :spot_taken
}

test "a friend can move one step in from the edge and back, and leaves their old spot empty" {
  edge = draft_of("P . . . . / 2> 3> . . . / . . . . F")
  inner = edge.painted(:player, Spot { x: 1, y: 2 }).painted(:friend, Spot { x: 3, y: 0 })
  expect drawing(inner) == ". . . F . / 2> 3> . . . / . P . . ."
  expect inner.painted(:player, Spot { x: 0, y: 0 }).painted(:friend, Spot { x: 4, y: 2 }) == edge
  expect edge.painted(:player, Spot { x: 1, y: 1 }) fails :spot_taken
}

test "painting a spot with what's on it changes nothing, and isn't refused" {
  spot = Spot { x: each(0..5), y: each(0..3) }
  expect small.painted(small.at(spot), spot) == small
}

test "a column comes and goes just left of Robin's, with its revelers" {
  wide = small.with_column()
  expect drawing(wide) == "2> . . 3v . 4< / P . . 5^ . F / . . . 6> . ."
  expect wide.painted(:reveler(7, :up), Spot { x: 4, y: 0 }).without_column() == small
  expect small.without_column() fails :too_few_columns
  expect wide.with_column().with_column().with_column().with_column() fails :too_many_columns
}

test "with Robin one step in, Robin's column and the one behind it keep their guests" {
  inner = draft_of("2> . 3v 4v 5v 6v / . P . . F 7< / . . . 8^ 9^ 10^")
  expect inner.with_column() == draft_of("2> . 3v 4v . 5v 6v / . P . . . F 7< / . . . 8^ . 9^ 10^")
  expect inner.without_column() == draft_of("2> . 3v 5v 6v / . P . F 7< / . . . 9^ 10^")
}

test "a row comes and goes at the bottom, with its revelers but never with a friend" {
  tall = small.with_row()
  expect drawing(tall) == "{drawing(small)} / . . . . ."
  expect tall.painted(:reveler(7, :up), Spot { x: 4, y: 3 }).without_row() == small
  expect tall.painted(:player, Spot { x: 0, y: 3 }).without_row() fails :friend_in_row
  expect tall.painted(:friend, Spot { x: 4, y: 3 }).without_row() fails :friend_in_row
  expect small.without_row() fails :too_few_rows
  expect tall.with_row().with_row().with_row().with_row() fails :too_many_rows
}

test "every city and every turnout can be a draft" {
  crowds = City.all.map(city => tour.puzzle_in(city).crowd)
    + Turnout.all.map(turnout => Party { turnout, number: 7 }.puzzle().crowd)
  for crowd in crowds {
    expect Draft.from_crowd(crowd).map(drawing) == sketch_of(crowd)
  }
}

test "a crowd that the editor couldn't make can't be one" {
  sketch = each(
    "P . . . F / . . . . .",
    "P . . F / . . . . / . . . .",
    ". . P . F / . . . . . / . . . . .",
    "P . F . . / . . . . . / . . . . .",
    "P P . . F / . . . . . / . . . . .",
    "P . . F F / . . . . . / . . . . .",
    "P . . . F / P . . . . / . . . . .",
    "P . . . F / . . F . . / . . . . .",
  )
  expect Draft.from_crowd(crowd_of(sketch)) is none
}
