// Help for a player who is stuck.
import ./game { Game, Move, first_count }
import ./puzzle { Puzzle }
import ./solver

pub type Hint = make(Move) | go_back(count: Int)

// A move that leads to a win after these ones, or else the latest count at which there was one.
pub fn hint_after(puzzle: Puzzle, moves: [Move]) -> Hint {
  start = Game(puzzle.crowd)
  for kept in reverse 0..=moves.size {
    game = start.after_all(moves[..kept]) else panic("these moves can't be made")
    if solver.solve(game) is some([next, ..]) {
      return if kept == moves.size { :make(next) } else { :go_back(first_count - kept) }
    }
  }

  panic("every puzzle can be won from its start")
}
