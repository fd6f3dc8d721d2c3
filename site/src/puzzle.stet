// A crowd that's fit to be played. The page shows no other kind.
import ./crowd { Crowd }
import ./game { Game, Move }

pub const standing_still: List<Move> = List.filled(10, Move.stay)

pub fn is_won_by_standing_still(crowd: Crowd) -> Bool { Game(crowd).is_won_by(standing_still) }

pub type Puzzle { pub readonly crowd: Crowd, pub readonly solution: List<Move> }
  claim Game(@crowd).is_won_by(@solution)
  // Every win has a step in it. This doesn't rely on `standing_still`, which the check uses.
  claim every moves: List<Move> {
    if Game(@crowd).is_won_by(moves) {
      any move in moves { move != :stay }
    }
  }

  claim not Game(@crowd).is_won_by(standing_still)
  claim starts_on_opposite_sides(@crowd)
  claim @crowd.guests.count(guest => guest.role == :player) == 1
  claim @crowd.guests.count(guest => guest.role == :friend) == 1

// Returns none unless there's one player and one friend, they start on opposite sides, the solution
// wins, and standing still doesn't.
pub fn Puzzle.checked(take crowd: Crowd, take solution: List<Move>) -> Puzzle? {
  // The crowd that's played is the one that was offered, and no fit crowd is turned away.
  claim if result is some(puzzle) { puzzle.crowd == crowd and puzzle.solution == solution }
  claim (result is not none)
    == (crowd.guests.count(guest => guest.role == :player) == 1
      and crowd.guests.count(guest => guest.role == :friend) == 1
      and starts_on_opposite_sides(crowd)
      and Game(crowd).is_won_by(solution)
      and not Game(crowd).is_won_by(standing_still))

  if crowd.head_count(:player) != 1 or crowd.head_count(:friend) != 1 { return none }
  (player, friend) = (try crowd.spot_of(:player), try crowd.spot_of(:friend))
  if not crowd.plaza.is_player_side(player) or not crowd.plaza.is_friend_side(friend) {
    return none
  }

  if not Game(crowd).is_won_by(solution) or is_won_by_standing_still(crowd) { return none }
  Puzzle { crowd, solution }
}

// Whether the player is in the first two columns and the friend in the last two, each in their own
// half of the square.
spec fn starts_on_opposite_sides(crowd: Crowd) -> Bool {
  width = Int(crowd.plaza.width)
  every guest in crowd.guests {
    (guest.role != :player or (guest.spot.x <= 1 and guest.spot.x < width / 2))
      and (guest.role != :friend
        or (guest.spot.x >= width - 2 and guest.spot.x >= width - width / 2))
  }
}
