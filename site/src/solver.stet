// Finds a way to win. It only proposes: puzzle.stet replays a solution before trusting it.
import ./crowd { Guest }
import ./game { Game, Move, all_moves }

// Moves that win from here, or none if there are none. It stands still wherever it can.
pub fn solve(game: Game) -> List<Move>? { solve_unless(game, _ => false) }

// A quicker search, which misses any win that goes through a position that it's told to skip.
pub fn solve_unless(game: Game, skips: fn(Game) -> Bool) -> List<Move>? {
  var tried = Set<(Int, List<Guest>)>()
  won = try search(game, skips, edit tried)
  won.moves[game.moves.size..]
}

// There are ten million ways to play, but most of them lead to the same few hundred positions.
fn search(game: Game, skips: fn(Game) -> Bool, edit tried: Set<(Int, List<Guest>)>) -> Game? {
  if game.ending() is some(ending) {
    return if ending == :together { game } else { none }
  }

  if skips(game) { return none }
  position = (game.count(), copy game.crowd.guests)
  if tried.has(position) { return none }
  tried.add(position)

  for move in all_moves {
    if game.after(move) is some(next) and search(next, skips, edit tried) is some(won) {
      return won
    }
  }

  none
}
