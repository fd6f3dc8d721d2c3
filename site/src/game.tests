import ./helpers { crowd_of, moves_of, played, random_positions, sketch_of }
import ./plain

test "the player moves before the number is called" {
  expect sketch_of(played("2> . . / . P F", "^").crowd) == ". 2> P / . . F"
  expect sketch_of(played("2> P . / . . F", "v").crowd) == ". 2> . / . P F"
}

test "each number from ten to one is called once" {
  game = played("3> . . . . / 4> . . . . / 10> . . . . / P . . . F", "..........")
  expect sketch_of(game.crowd) == ". . . 3> . / . . 4> . . / . 10> . . . / P . . . F"
  expect game.count() == 0 and game.ending() == :apart(3)
  expect game.after(:stay) is none
}

test "meeting early is no win until midnight" {
  expect played("P . F", ">........").ending() is none
  expect played("P . F", ">.........").ending() == :together
  expect played("P . F", ">........<").ending() == :apart(1)
}

test "one above the other is side by side, but a corner isn't" {
  expect played("P / F", "..........").ending() == :together
  expect played("P . / . F", "..........").ending() == :apart(1)
}

test "the game ends as soon as either friend is swept out" {
  expect played("P 2< F", ".").ending() == :player_swept_out
  expect played("P 3> F", "..").ending() == :friend_swept_out
  expect played("P 3> F", "..").after(:stay) is none
}

test "a plan with a blocked step wins nothing" {
  game = Game(crowd_of("P . F"))
  expect game.is_won_by(moves_of(">........."))
  expect not game.is_won_by(moves_of(each(">>........", ">", ">..........")))
}

test "each move from each position of a game does what the plain version says" (seed: u32) {
  for turn, game in random_positions(seed) {
    cells = plain.cells_of(game.crowd)
    ending = plain.ending(cells, 10 - turn)
    expect game.ending() == ending
    for move in [Move.stay, :step(:left), :step(:right), :step(:up), :step(:down)] {
      stepped = if ending is none { plain.after_move(cells, move) } else { none }
      expect game.after(move).map(next => plain.cells_of(next.crowd))
        == stepped.map(it => plain.after_count(it, 10 - turn))
    }
  }
}
