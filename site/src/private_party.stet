// A draft that can be won, but not by standing still, which is the only kind that an address opens.
import ./appraisal { Appraisal }
import ./crowd { Crowd, Role }
import ./draft { Draft }
import ./game { Game, Move, replayed }
import ./grid { Spot }
import ./puzzle { Puzzle, standing_still }
import ./solver
import ./surge { Beat }
import ./winnable { can_be_won, ways_to_win }

pub type PrivateParty {
  pub readonly draft: Draft,
  pub readonly puzzle: Puzzle,
  pub readonly ways: Int,
}
  claim @draft.is_drawing_of(@puzzle.crowd) and @ways == ways_to_win(Game(@puzzle.crowd))

pub fn PrivateParty.of(take draft: Draft) -> PrivateParty? {
  claim if result is some(party) { party.draft == draft }

  // The editor goes by the same appraisal, so whenever it offers a link, that opens.
  claim (result is not none) == Appraisal.of((old draft).crowd()).can_be_played()

  spec start = Game((old draft).crowd())
  claim (result is not none) == (can_be_won(start) and not start.is_won_by(standing_still))

  // Standing still never wins from the edges, so there a way to win is enough.
  claim if starts_at_the_edges(draft) { (result is not none) == can_be_won(start) }

  crowd = draft.crowd()
  proof passes_the_check(draft, crowd)
  ways = try Appraisal.of(crowd).playable_ways()
  solution = try solver.solve(Game(crowd))
  PrivateParty { draft, puzzle: try Puzzle.checked(crowd, solution), ways }
}

spec fn starts_at_the_edges(draft: Draft) -> Bool {
  draft.player.x == 0 and draft.friend.x == draft.width() - 1
}

proof fn passes_the_check(draft: Draft, crowd: Crowd) {
  require draft.is_drawing_of(crowd)
  claim crowd.head_count(:player) == 1 and crowd.head_count(:friend) == 1
  claim if starts_at_the_edges(draft) { not Game(crowd).is_won_by(standing_still) }

  stands_alone(crowd, :player, draft.player)
  stands_alone(crowd, :friend, draft.friend)
  if starts_at_the_edges(draft) { standing_never_wins(Game(crowd), standing_still) }
}

proof fn stands_alone(crowd: Crowd, role: Role, spot: Spot) {
  require crowd.at(spot)?.role == role
  require every guest in crowd.guests { guest.role != role or guest.spot == spot }
  claim crowd.head_count(role) == 1
}

spec fn are_at_the_edges(crowd: Crowd) -> Bool {
  crowd.plaza.width >= 5 and every guest in crowd.guests {
    (guest.role != :player or guest.spot.x == 0)
      and (guest.role != :friend or guest.spot.x == crowd.plaza.width - 1)
  }
}

// Nobody can get behind a friend who is at the edge, so only a step brings either one inward.
proof fn nobody_is_pushed_inward(crowd: Crowd, beat: Beat) {
  require are_at_the_edges(crowd)
  claim are_at_the_edges(surge.after_beat(crowd, beat))

  prove every guest in crowd.guests {
    (guest.role != :player or surge.landing(crowd, beat, guest.spot).x <= 0)
      and (guest.role != :friend
        or surge.landing(crowd, beat, guest.spot).x >= crowd.plaza.width - 1)
  }
}

proof fn standing_never_wins(game: Game, moves: [Move]) {
  require are_at_the_edges(game.crowd) and every move in moves { move == :stay }
  claim if replayed(game, moves) is some(last) { last.ending() != :together }

  if moves.size > 0 and game.after(:stay) is some(next) {
    // A count is two beats, and the friends keep to the edges through each.
    rows = Beat { count: game.count(), axis: :rows }
    nobody_is_pushed_inward(game.crowd, rows)

    // The prover can do without this one, but it's the other half of the argument.
    nobody_is_pushed_inward(surge.after_beat(game.crowd, rows), Beat { ..rows, axis: :columns })
    standing_never_wins(next, moves[1..])
  }
}
