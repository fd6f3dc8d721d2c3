// One countdown, from ten to midnight.
import ./crowd { Crowd, Guest }
import ./grid { Direction }
import ./surge

pub const first_count = 10

pub type Move = stay | step(Direction)

pub fn Move.word(self) -> Text {
  if self is :step(direction) { direction.name } else { "stay" }
}

pub const all_moves: List<Move> = [:stay, :step(:left), :step(:right), :step(:up), :step(:down)]

pub type Ending = together | apart(steps: Int) | player_swept_out | friend_swept_out

pub type Game { pub readonly crowd: Crowd, pub readonly moves: List<Move> }
  claim @moves.size <= first_count

// A game on a given square, without the moves that led to it. Those make no difference to what can
// follow, so the solver and the verdict visit each position once. They build it in place, since a
// method would copy the guests, and make the slowest verdicts a tenth slower.
pub data Position { count: Int, guests: List<Guest> }

pub fn Game.new(take crowd: Crowd) -> Game {
  claim result.crowd == crowd and result.count() == 10

  Game { crowd, moves: [] }
}

// The number that will be called after the player's next move. It's 0 at midnight.
pub fn Game.count(self) -> Int { first_count - @moves.size }

// How the game has ended, or none while it's still on.
pub fn Game.ending(self) -> Ending? {
  // To win is to share an edge with the friend once all ten numbers have been called.
  claim (result == :together)
    == (@moves.size == 10
      and @crowd.spot_of(:player) is some(one)
      and @crowd.spot_of(:friend) is some(other)
      and (one.x - other.x).abs() + (one.y - other.y).abs() == 1)

  // A loss names the friend who is gone, or else how many steps short the player was at midnight.
  claim (result == :player_swept_out) == (@crowd.spot_of(:player) is none)
  claim (result == :friend_swept_out)
    == (@crowd.spot_of(:player) is not none and @crowd.spot_of(:friend) is none)
  claim if @crowd.spot_of(:player) is some(one) and @crowd.spot_of(:friend) is some(other) {
    (result is none) == (@moves.size < 10)
      and if result is some(:apart(steps)) {
        steps >= 1 and steps + 1 == (one.x - other.x).abs() + (one.y - other.y).abs()
      }
  }

  player = @crowd.spot_of(:player) else return :player_swept_out
  friend = @crowd.spot_of(:friend) else return :friend_swept_out
  if @count() > 0 { return none }
  steps = player.distance(friend)
  if steps == 1 { :together } else { :apart(steps - 1) }
}

// The crowd after the player's move and before the number is called, or none if it can't be made.
pub fn Game.crowd_after(self, move: Move) -> Crowd? {
  // The pad, the targets and the animation rely on this, and don't go through `after`.
  claim if @ending() is not none { result is none }
  claim if @ending() is none and move == :stay { result == @crowd }
  claim if @ending() is none and move is :step(direction) { result == @crowd.after_step(direction) }

  if @ending() is not none { return none }
  match move {
    :stay => @crowd
    :step(direction) => @crowd.after_step(direction)
  }
}

// The game after a move and the surge that follows it, or none if the move can't be made.
pub fn Game.after(self, move: Move) -> Game? {
  spec stepped = if move is :step(direction) { @crowd.after_step(direction) } else { some(@crowd) }

  // A move is refused only if the game is over or the step is blocked.
  claim (result is none) == (@ending() is not none or stepped is none)

  // The player goes first, and then the next number is called: ten for the first move, and one for
  // the last.
  claim if result is some(next) and stepped is some(ready) {
    next.crowd == surge.after_count(ready, 10 - @moves.size) and next.moves == @moves + [move]
  }

  crowd = try @crowd_after(move)
  Game { crowd: surge.after_count(crowd, @count()), moves: (copy @moves) + [move] }
}

pub fn Game.after_all(self, moves: [Move]) -> Game? {
  claim result == replayed(self, moves)
  claim if result is some(last) { last.moves == @moves + moves }

  var game = copy self
  for at, move in moves {
    invariant replayed(game, moves[at..]) == replayed(self, moves)

    game = try game.after(move)
  }

  game
}

// Each move is made in turn, and one that's refused spoils the lot.
pub spec fn replayed(game: Game, moves: [Move]) -> Game? {
  first = moves.first() else return game
  replayed(try game.after(first), moves[1..])
}

pub fn Game.is_won_by(self, moves: [Move]) -> Bool {
  claim result == (replayed(self, moves) is some(last) and last.ending() == :together)
  claim if result { @moves.size + moves.size == 10 }

  @after_all(moves) is some(game) and game.ending() == :together
}
