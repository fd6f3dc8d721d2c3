// What it means that a game can still be won, for the claims of the solver, the hints and the
// verdict.
import ./game { Ending, Game, Move }

pub spec fn can_be_won(game: Game) -> Bool {
  decreases game.count()

  game.ending() == :together
    or any move: Move { game.after(move) is some(next) and can_be_won(next) }
}

pub spec fn can_end(game: Game, ending: Ending) -> Bool {
  decreases game.count()

  game.ending() == ending
    or any move: Move { game.after(move) is some(next) and can_end(next, ending) }
}

// How many sequences of allowed moves win from here. It names the five moves itself, so a slip in
// `all_moves` can't hide one.
pub spec fn ways_to_win(game: Game) -> Int {
  claim result >= 0 and (result > 0) == can_be_won(game)
  decreases (game.count(), 1)

  if game.ending() == :together { return 1 }
  ways_after(game, :stay)
    + ways_after(game, :step(:left))
    + ways_after(game, :step(:right))
    + ways_after(game, :step(:up))
    + ways_after(game, :step(:down))
}

pub spec fn ways_after(game: Game, move: Move) -> Int {
  claim result >= 0 and (result > 0) == (game.after(move) is some(next) and can_be_won(next))
  decreases (game.count(), 0)

  if game.after(move) is some(next) { ways_to_win(next) } else { 0 }
}

// It makes no difference which moves led to a position.
pub proof fn history_changes_no_ending(one: Game, other: Game) {
  require one.crowd == other.crowd and one.count() == other.count()
  claim can_be_won(one) == can_be_won(other) and ways_to_win(one) == ways_to_win(other)
  claim every ending: Ending { can_end(one, ending) == can_end(other, ending) }
  decreases one.count()

  prove every move: Move {
    if one.after(move) is some(next) and other.after(move) is some(other_next) {
      ways_to_win(next) == ways_to_win(other_next)
        and every ending: Ending { can_end(next, ending) == can_end(other_next, ending) }
    }
  } by {
    if one.after(move) is some(next) and other.after(move) is some(other_next) {
      history_changes_no_ending(next, other_next)
    }
  }
}

// `can_be_won` overlooks no way of playing.
pub proof fn any_win_counts(game: Game, moves: [Move]) {
  claim if game.is_won_by(moves) { can_be_won(game) }
  claim if game.is_won_by(moves) and moves.first() is some(first) {
    game.after(first) is some(next) and can_be_won(next)
  }

  if moves.first() is some(move) and game.after(move) is some(next) {
    any_win_counts(next, moves[1..])
  }
}
