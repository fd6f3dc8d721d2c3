import random
import ./helpers { crowd_of, moves_of, played }

test "the solver gives the moves that are left" {
  expect solve(played("P . . . F", "......")) == moves_of(".>>>")
  expect solve(played("P . . . F", "........")) is none
}

fn can_win(game: Game) -> Bool {
  game.ending() == :together
    or all_moves.any(move => game.after(move) is some(next) and can_win(next))
}

test "with four counts left, the solver agrees with trying every move" (seed: u32) {
  var rng = random.new(seed)
  var game = Game(crowd_of(". 4v . . . . / 3> P . 7v . . / . . 8< . F 4< / . . 3^ . . ."))
  while game.count() > 4 and game.ending() is none {
    if game.after(all_moves[rng.below(5)]) is some(next) { game = next }
  }

  solution = solve(game)
  expect (solution is not none) == can_win(game)
  if solution is some(moves) { expect game.is_won_by(moves) }
}
