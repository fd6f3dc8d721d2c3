import ./helpers { crowd_of }
import ./puzzle { standing_still }

test "a party has its full turnout, and can be won, but not by standing still" {
  party = Party { turnout: each(Turnout.all), number: each(0, 1, 2, 3, 2027, 4_294_967_295) }
  puzzle = party.puzzle()
  expect puzzle.crowd.guests.count(guest => guest.role is :reveler(_, _)) == party.turnout.revelers
  expect Game(puzzle.crowd).is_won_by(puzzle.solution)
  expect not Game(puzzle.crowd).is_won_by(standing_still)
}

test "a party's number decides its crowd" {
  first = Party { turnout: :lively, number: 1 }
  expect first.puzzle() == first.puzzle()
  expect first.puzzle() != Party { ..first, number: 2 }.puzzle()
}

test "a beeline crosses an empty plaza, but doesn't go round anybody" {
  expect is_won_by_beeline(Game(crowd_of("P . . . / . . . F")))
  expect not is_won_by_beeline(Game(crowd_of("P 2> 2< F / . . . .")))
}
