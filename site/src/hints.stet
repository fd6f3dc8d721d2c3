// Help for a player who is stuck.
import ./game { Game, Move, first_count }
import ./puzzle { Puzzle }
import ./solver
import ./winnable { can_be_won }

pub type Hint = make(Move) | go_back(count: Int)

// A move that leads to a win after these ones, or else the latest count at which there was one.
pub fn hint_after(puzzle: Puzzle, moves: [Move]) -> Hint {
  claim match result {
    :make(move) => Game(puzzle.crowd).after_all(moves) is some(game)
      and game.after(move) is some(next)
      and can_be_won(next)
    :go_back(count) => 0 <= 10 - count < moves.size
      and is_still_open(puzzle, moves[..10 - count])
      and every later in 11 - count..=moves.size { not is_still_open(puzzle, moves[..later]) }
  }

  start = Game(puzzle.crowd)
  for kept in reverse 0..=moves.size {
    // Every later position has been tried, and is lost.
    invariant every later in kept + 1..=moves.size { not is_still_open(puzzle, moves[..later]) }

    game = start.after_all(moves[..kept]) else panic("these moves can't be made")
    if solver.solve(game) is some([next, ..]) {
      return if kept == moves.size { :make(next) } else { :go_back(first_count - kept) }
    }
  }

  panic("every puzzle can be won from its start")
}

// Whether the game is still on after these moves, and can be won.
spec fn is_still_open(puzzle: Puzzle, moves: [Move]) -> Bool {
  Game(puzzle.crowd).after_all(moves) is some(game) and game.ending() is none and can_be_won(game)
}
