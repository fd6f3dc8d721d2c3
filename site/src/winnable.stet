// What it means that a game can still be won, for the claims of the solver and the hints.
import ./game { Game, Move }

pub spec fn can_be_won(game: Game) -> Bool {
  decreases game.count()

  game.ending() == :together
    or any move: Move { game.after(move) is some(next) and can_be_won(next) }
}

// It makes no difference which moves led to a position.
pub proof fn history_is_irrelevant(one: Game, other: Game) {
  require one.crowd == other.crowd and one.count() == other.count()
  claim can_be_won(one) == can_be_won(other)
  decreases one.count()

  prove every move: Move {
    if one.after(move) is some(next) and other.after(move) is some(other_next) {
      can_be_won(next) == can_be_won(other_next)
    }
  } by {
    if one.after(move) is some(next) and other.after(move) is some(other_next) {
      history_is_irrelevant(next, other_next)
    }
  }
}

// `can_be_won` overlooks no way of playing.
pub proof fn any_win_counts(game: Game, moves: [Move]) {
  claim if game.is_won_by(moves) { can_be_won(game) }
  claim if game.is_won_by(moves) and moves.first() is some(first) {
    game.after(first) is some(next) and can_be_won(next)
  }

  if moves.first() is some(move) and game.after(move) is some(next) {
    any_win_counts(next, moves[1..])
  }
}
