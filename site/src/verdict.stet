// How hard a crowd is, from every way of playing it.
import ./crowd { Crowd }
import ./game { Ending, Game, Move, Position, all_moves }
import ./grid { Plaza }
import ./winnable { can_be_won, can_end, history_changes_no_ending, ways_after, ways_to_win }

// How many ways there are to win, or else the best that can be done.
pub type Verdict = ways(Int) | short(steps: Int) | swept_out

pub fn verdict_on(crowd: Crowd) -> Verdict {
  claim is_true_of(result, Game(crowd))
  claim (result is :ways(_)) == can_be_won(Game(crowd))

  var known = Map<Position, Verdict>()
  judge(Game(crowd), edit known)
}

pub spec fn is_true_of(verdict: Verdict, game: Game) -> Bool {
  match verdict {
    :ways(count) => count > 0 and ways_to_win(game) == count
    :short(steps) => ways_to_win(game) == 0
      and can_end(game, :apart(steps))
      and every fewer: Int { fewer >= steps or not can_end(game, :apart(fewer)) }
    :swept_out => ways_to_win(game) == 0 and every steps: Int { not can_end(game, :apart(steps)) }
  }
}

// Each position is judged once, however many games lead to it.
fn judge(game: Game, edit known: Map<Position, Verdict>) -> Verdict {
  proved require are_true(known, game.crowd.plaza)
  claim is_true_of(result, game) and are_true(known, game.crowd.plaza)

  if game.ending() is some(ending) { return verdict_at(ending) }
  position = Position { count: game.count(), guests: copy game.crowd.guests }
  if known.get(position) is some(verdict) { return verdict }

  var verdict = Verdict.swept_out
  for at, move in all_moves {
    invariant are_true(known, game.crowd.plaza) and is_true_after(verdict, game, all_moves[..at])

    if game.after(move) is some(next) { verdict = either(verdict, judge(next, edit known)) }
  }

  proof no_move_is_left_out(verdict, game)

  // This position stands for every game that reaches it.
  prove every other: Game {
    if other.crowd == game.crowd and other.count() == game.count() { is_true_of(verdict, other) }
  } by {
    history_changes_no_ending(game, other)
  }

  known[position] = verdict
  verdict
}

table verdict_at(ending: Ending) -> Verdict {
  :together                              => :ways(1)
  :apart(steps)                          => :short(steps)
  :player_swept_out or :friend_swept_out => :swept_out
}

// The verdict for a player who has a choice between these two.
table either(one: Verdict, other: Verdict) -> Verdict {
  :ways(count)  | :ways(more)     => :ways(count + more)
  :ways(_)      | _               => one
  :short(steps) | :short(instead) => :short(min(steps, instead))
  _             | :swept_out      => one
  _             | _               => other
}

// Whether each of these verdicts is true of every game that's in its position.
spec fn are_true(known: Map<Position, Verdict>, plaza: Plaza) -> Bool {
  every game: Game {
    if game.crowd.plaza == plaza
        and known.get(Position { count: game.count(), guests: game.crowd.guests })
          is some(verdict) {
      is_true_of(verdict, game)
    }
  }
}

// Whether a verdict is true for a player whose next move has to be one of these.
spec fn is_true_after(verdict: Verdict, game: Game, moves: [Move]) -> Bool {
  ways = moves.sum(move => ways_after(game, move))
  match verdict {
    :ways(count) => count > 0 and ways == count
    :short(steps) => ways == 0
      and can_miss_after(game, moves, steps)
      and every fewer: Int { fewer >= steps or not can_miss_after(game, moves, fewer) }
    :swept_out => ways == 0 and every steps: Int { not can_miss_after(game, moves, steps) }
  }
}

spec fn can_miss_after(game: Game, moves: [Move], steps: Int) -> Bool {
  any move in moves {
    game.after(move) is some(next) and can_end(next, :apart(steps))
  }
}

proof fn no_move_is_left_out(verdict: Verdict, game: Game) {
  require game.ending() is none and is_true_after(verdict, game, all_moves)
  claim is_true_of(verdict, game)

  prove all_moves.sum(move => ways_after(game, move)) == ways_to_win(game)
  prove every move: Move { all_moves.has(move) }
}
