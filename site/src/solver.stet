// Finds a way to win. `solve` is proved to find one whenever there is one, and the hints rely on
// that.
import ./game { Game, Move, Position, all_moves, replayed }
import ./grid { Plaza }
import ./winnable { any_win_counts, can_be_won, history_changes_no_ending }

// Moves that win from here, or none if there are none. It stands still wherever it can.
pub fn solve(game: Game) -> List<Move>? {
  claim if result is some(moves) { game.is_won_by(moves) }
  claim (result is not none) == can_be_won(game)
  claim if result is some([first, ..]) { game.after(first) is some(next) and can_be_won(next) }

  solution = solve_unless(game, _ => false)
  proof if solution is some(moves) { any_win_counts(game, moves) }
  solution
}

// A quicker search, which misses any win that goes through a position that it's told to skip.
pub fn solve_unless(game: Game, skips: fn(Game) -> Bool) -> List<Move>? {
  claim if result is some(moves) { game.is_won_by(moves) }
  claim if result is none and every other: Game { not skips(other) } { not can_be_won(game) }

  var tried = Set<Position>()
  won = try search(game, skips, edit tried)
  won.moves[game.moves.size..]
}

// There are ten million ways to play, but most of them lead to the same few hundred positions.
fn search(game: Game, skips: fn(Game) -> Bool, edit tried: Set<Position>) -> Game? {
  claim if result is some(won) {
    won.ending() == :together
      and game.moves.is_prefix_of(won.moves)
      and replayed(game, won.moves[game.moves.size..]) == won
  }

  // Positions with a higher count are still being searched, so nothing is known of them yet.
  spec is_thorough =
    (every other: Game { not skips(other) }) and are_lost(old tried, game.crowd.plaza, game.count())
  claim if result is none and is_thorough {
    not can_be_won(game) and are_lost(tried, game.crowd.plaza, game.count())
  }

  claim every position in tried { (old tried).has(position) or position.count <= game.count() }

  if game.ending() is some(ending) {
    return if ending == :together { game } else { none }
  }

  if skips(game) { return none }
  position = Position { count: game.count(), guests: copy game.crowd.guests }
  if tried.has(position) { return none }
  tried.add(position)

  for at, move in all_moves {
    invariant every other in tried {
      (old tried).has(other) or other == position or other.count < game.count()
    }

    invariant if is_thorough { are_lost(tried, game.crowd.plaza, game.count() - 1) }
    invariant if is_thorough {
      every done in all_moves[..at] { not (game.after(done) is some(next) and can_be_won(next)) }
    }

    if game.after(move) is some(next) and search(next, skips, edit tried) is some(won) {
      return won
    }
  }

  // This position stands for every game that reaches it.
  prove every other: Game {
    if other.crowd == game.crowd and other.count() == game.count() {
      can_be_won(other) == can_be_won(game)
    }
  } by {
    history_changes_no_ending(game, other)
  }

  none
}

// Whether no game can be won from any of these positions that has at most this count.
spec fn are_lost(positions: Set<Position>, plaza: Plaza, count: Int) -> Bool {
  every game: Game {
    if game.crowd.plaza == plaza
        and game.count() <= count
        and positions.has(Position { count: game.count(), guests: game.crowd.guests }) {
      not can_be_won(game)
    }
  }
}
