import random
import ./helpers { crowd_of, random_crowd }
import ./plain
import ./tour { City }

test "the verdict counts the ways to win" {
  expect verdict_on(crowd_of(". . . 3v . / P . . . F / 10> . . . .")) == :ways(41_463)
  expect verdict_on(tour.puzzle_in(:auckland).crowd) == :ways(969)
  expect verdict_on(tour.puzzle_in(:san_francisco).crowd) == :ways(1)
}

test "without a win, the verdict gives the closest ending at midnight, if there is one" {
  expect verdict_on(crowd_of("P . 1> 1< F")) == :short(2)
  expect verdict_on(crowd_of("P . . 10> F")) == :swept_out
}

test "being swept out on the very last count isn't an ending at midnight" {
  expect verdict_on(crowd_of("1> . . . . . . . . . F / P . . . . . . . . . .")) == :swept_out
}

test "the verdict agrees with the second version of the rules on random squares" (seed: u32) {
  var rng = random.new(seed)
  crowd = random_crowd(edit rng)
  expect verdict_on(crowd) == plain.verdict(plain.cells_of(crowd))
}

test "the verdict agrees with the second version of the rules on every city" {
  crowd = tour.puzzle_in(each(City.all)).crowd
  expect verdict_on(crowd) == plain.verdict(plain.cells_of(crowd))
}
