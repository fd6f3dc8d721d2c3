// One countdown, from ten to midnight.
import ./crowd { Crowd }
import ./grid { Direction }
import ./surge

pub const first_count = 10

pub type Move = stay | step(Direction)

pub fn Move.word(self) -> Text {
  if self is :step(direction) { direction.name } else { "stay" }
}

pub const all_moves: List<Move> = [:stay, :step(:left), :step(:right), :step(:up), :step(:down)]

pub type Ending = together | apart(steps: Int) | player_swept_out | friend_swept_out

pub type Game { pub readonly crowd: Crowd, pub readonly moves: List<Move> }
  claim @moves.size <= first_count

pub fn Game.new(take crowd: Crowd) -> Game { Game { crowd, moves: [] } }

// The number that will be called after the player's next move. It's 0 at midnight.
pub fn Game.count(self) -> Int { first_count - @moves.size }

// How the game has ended, or none while it's still on.
pub fn Game.ending(self) -> Ending? {
  // To win is to share an edge with the friend once all ten numbers have been called.
  claim (result == :together)
    == (@moves.size == 10
      and @crowd.spot_of(:player) is some(one)
      and @crowd.spot_of(:friend) is some(other)
      and (one.x - other.x).abs() + (one.y - other.y).abs() == 1)

  player = @crowd.spot_of(:player) else return :player_swept_out
  friend = @crowd.spot_of(:friend) else return :friend_swept_out
  if @count() > 0 { return none }
  steps = player.distance(friend)
  if steps == 1 { :together } else { :apart(steps - 1) }
}

// The crowd after the player's move and before the number is called, or none if it can't be made.
pub fn Game.crowd_after(self, move: Move) -> Crowd? {
  if @ending() is not none { return none }
  match move {
    :stay => @crowd
    :step(direction) => @crowd.after_step(direction)
  }
}

// The game after a move and the surge that follows it, or none if the move can't be made.
pub fn Game.after(self, move: Move) -> Game? {
  crowd = try @crowd_after(move)
  Game { crowd: surge.after_count(crowd, @count()), moves: (copy @moves) + [move] }
}

pub fn Game.after_all(self, moves: [Move]) -> Game? {
  var game = copy self
  for move in moves { game = try game.after(move) }
  game
}

pub fn Game.is_won_by(self, moves: [Move]) -> Bool {
  @after_all(moves) is some(game) and game.ending() == :together
}
