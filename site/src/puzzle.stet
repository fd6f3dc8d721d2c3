// A crowd that's fit to be played. The page shows no other kind.
import ./crowd { Crowd }
import ./game { Game, Move }

pub const standing_still: List<Move> = List.filled(10, Move.stay)

pub type Puzzle { pub readonly crowd: Crowd, pub readonly solution: List<Move> }
  claim Game(@crowd).is_won_by(@solution)
  claim not Game(@crowd).is_won_by(standing_still)
  claim @crowd.spot_of(:player)?.x == 0 and @crowd.spot_of(:friend)?.x == @crowd.plaza.width - 1

// Returns none unless the friends start on opposite sides, the solution wins, and standing still
// doesn't.
pub fn Puzzle.checked(take crowd: Crowd, take solution: List<Move>) -> Puzzle? {
  far_side = Int(crowd.plaza.width) - 1
  if crowd.spot_of(:player)?.x != 0 or crowd.spot_of(:friend)?.x != far_side { return none }
  start = Game(crowd)
  if not start.is_won_by(solution) or start.is_won_by(standing_still) { return none }
  Puzzle { crowd, solution }
}
