import ./helpers { crowd_of, moves_of, played, sketch_of }

test "the player moves before the number is called" {
  expect sketch_of(played("2> . . / . P F", "^").crowd) == ". 2> P / . . F"
  expect sketch_of(played("2> P . / . . F", "v").crowd) == ". 2> . / . P F"
}

test "each number from ten to one is called once" {
  game = played("3> . . . . / 4> . . . . / 10> . . . . / P . . . F", "..........")
  expect sketch_of(game.crowd) == ". . . 3> . / . . 4> . . / . 10> . . . / P . . . F"
  expect game.count() == 0 and game.ending() == :apart(3)
  expect game.after(:stay) is none
}

test "meeting early is no win until midnight" {
  expect played("P . F", ">........").ending() is none
  expect played("P . F", ">.........").ending() == :together
  expect played("P . F", ">........<").ending() == :apart(1)
}

test "one above the other is side by side, but a corner isn't" {
  expect played("P / F", "..........").ending() == :together
  expect played("P . / . F", "..........").ending() == :apart(1)
}

test "the game ends as soon as either friend is swept out" {
  expect played("P 2< F", ".").ending() == :player_swept_out
  expect played("P 3> F", "..").ending() == :friend_swept_out
  expect played("P 3> F", "..").after(:stay) is none
}

test "a plan with a blocked step wins nothing" {
  game = Game(crowd_of("P . F"))
  expect game.is_won_by(moves_of(">........."))
  expect not game.is_won_by(moves_of(each(">>........", ">", ">..........")))
}
