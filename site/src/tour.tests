import ./game { Game }
import ./puzzle { standing_still }
import ./solver

test "every city can be solved from scratch, but not by standing still" {
  start = Game(puzzle_in(each(City.all)).crowd)
  expect solver.solve(start) is some(moves) and start.is_won_by(moves)
  expect not start.is_won_by(standing_still)
}

test "in every city, both friends start against the edge" {
  crowd = puzzle_in(each(City.all)).crowd
  expect crowd.spot_of(:player)?.x == 0 and crowd.spot_of(:friend)?.x == crowd.plaza.width - 1
}

test "as the advice says, Paris sweeps the friend out if the player does nothing" {
  var game = Game(puzzle_in(:paris).crowd)
  while game.after(:stay) is some(next) { game = next }
  expect game.ending() == :friend_swept_out
}

test "no two cities have the same crowd" {
  expect Set.of(City.all.map(city => puzzle_in(city).crowd.guests)).size == City.all.size
}
