import ./helpers { crowd_of, draft_of, sketch_of }
import ./party { Party, Turnout }
import ./tour { City }

const small = draft_of("2> . . 3v 4< / P . . 5^ F / . . . 6> .")

fn drawing(draft: Draft) -> Text { sketch_of(draft.crowd()) }

test "the first draft has only the two friends, in row 3 of 5" {
  bare = ". . . . . . ."
  expect drawing(Draft.first()) == "{bare} / {bare} / P . . . . . F / {bare} / {bare}"
}

test "a reveler replaces a reveler, and the eraser removes one" {
  spot = Spot { x: 3, y: 0 }
  expect drawing(small.painted(:reveler(10, :left), spot))
    == "2> . . 10< 4< / P . . 5^ F / . . . 6> ."
  expect drawing(small.painted(none, spot)) == "2> . . . 4< / P . . 5^ F / . . . 6> ."
}

test "a friend can't be covered or erased" {
  spot = Spot { x: each(0, 4), y: 1 }
  expect small.painted(:reveler(2, :up), spot) fails :friend_covered
  expect small.painted(none, spot) fails :friend_erased
}

test "a friend moves only to a free spot on their own side" {
  moved = small.painted(:player, Spot { x: 0, y: 2 }).painted(:friend, Spot { x: 4, y: 2 })
  expect drawing(moved) == "2> . . 3v 4< / . . . 5^ . / P . . 6> F"
  expect small.painted(:player, Spot { x: each(1, 4), y: 2 }) fails :not_first_column
  expect small.painted(:friend, Spot { x: each(0, 3), y: 1 }) fails :not_last_column
  expect small.painted(:player, Spot { x: 0, y: 0 }) fails :spot_taken
  expect small.painted(:friend, Spot { x: 4, y: 0 }) fails :spot_taken
}

test "painting a spot with what's on it changes nothing, and isn't refused" {
  spot = Spot { x: each(0..5), y: each(0..3) }
  expect small.painted(small.at(spot), spot) == small
}

test "a column comes and goes just left of Robin's, with its revelers" {
  wide = small.with_column()
  expect drawing(wide) == "2> . . 3v . 4< / P . . 5^ . F / . . . 6> . ."
  expect wide.painted(:reveler(7, :up), Spot { x: 4, y: 0 }).without_column() == small
  expect small.without_column() fails :too_few_columns
  expect wide.with_column().with_column().with_column().with_column() fails :too_many_columns
}

test "a row comes and goes at the bottom, with its revelers but never with a friend" {
  tall = small.with_row()
  expect drawing(tall) == "{drawing(small)} / . . . . ."
  expect tall.painted(:reveler(7, :up), Spot { x: 4, y: 3 }).without_row() == small
  expect tall.painted(:player, Spot { x: 0, y: 3 }).without_row() fails :friend_in_row
  expect tall.painted(:friend, Spot { x: 4, y: 3 }).without_row() fails :friend_in_row
  expect small.without_row() fails :too_few_rows
  expect tall.with_row().with_row().with_row().with_row() fails :too_many_rows
}

test "every city and every turnout can be a draft" {
  crowds = City.all.map(city => tour.puzzle_in(city).crowd)
    + Turnout.all.map(turnout => Party { turnout, number: 7 }.puzzle().crowd)
  for crowd in crowds {
    expect Draft.from_crowd(crowd).map(drawing) == sketch_of(crowd)
  }
}

test "a crowd that the editor couldn't make can't be one" {
  sketch = each(
    "P . . . F / . . . . .",
    "P . . F / . . . . / . . . .",
    ". P . . F / . . . . . / . . . . .",
    "P . . F . / . . . . . / . . . . .",
    "P . . . F / P . . . . / . . . . .",
    "P . . . F / . . F . . / . . . . .",
  )
  expect Draft.from_crowd(crowd_of(sketch)) is none
}
