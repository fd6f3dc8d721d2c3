// A crowd that's fit to be played. The page shows no other kind.
import ./crowd { Crowd, Role }
import ./game { Game, Move }

pub const standing_still: List<Move> = List.filled(10, Move.stay)

pub type Puzzle { pub readonly crowd: Crowd, pub readonly solution: List<Move> }
  claim Game(@crowd).is_won_by(@solution)
  // Every win has a step in it. This doesn't rely on `standing_still`, which the check uses.
  claim every moves: List<Move> {
    if Game(@crowd).is_won_by(moves) {
      any move in moves { move != :stay }
    }
  }

  claim not Game(@crowd).is_won_by(standing_still)
  claim @crowd.spot_of(:player)?.x == 0 and @crowd.spot_of(:friend)?.x == @crowd.plaza.width - 1
  claim @crowd.guests.count(guest => guest.role == :player) == 1
  claim @crowd.guests.count(guest => guest.role == :friend) == 1

// Returns none unless there's one player and one friend, they start on opposite sides, the solution
// wins, and standing still doesn't.
pub fn Puzzle.checked(take crowd: Crowd, take solution: List<Move>) -> Puzzle? {
  // The crowd that's played is the one that was offered, and no fit crowd is turned away.
  claim if result is some(puzzle) { puzzle.crowd == crowd and puzzle.solution == solution }
  claim (result is not none)
    == (starts_in_column(crowd, :player, 0)
      and starts_in_column(crowd, :friend, crowd.plaza.width - 1)
      and Game(crowd).is_won_by(solution)
      and not Game(crowd).is_won_by(standing_still))

  if crowd.head_count(:player) != 1 or crowd.head_count(:friend) != 1 { return none }
  far_side = Int(crowd.plaza.width) - 1
  if crowd.spot_of(:player)?.x != 0 or crowd.spot_of(:friend)?.x != far_side { return none }
  start = Game(crowd)
  if not start.is_won_by(solution) or start.is_won_by(standing_still) { return none }
  Puzzle { crowd, solution }
}

// Whether exactly one guest has this role, and they stand in this column.
spec fn starts_in_column(crowd: Crowd, role: Role, column: Int) -> Bool {
  crowd.guests.count(guest => guest.role == role) == 1
    and any guest in crowd.guests { guest.role == role and guest.spot.x == column }
}
