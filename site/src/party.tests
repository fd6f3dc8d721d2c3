import codec
import sha256
import test_tabs { open_tab }
import ./helpers { crowd_of, sketch_of }
import ./page_helpers { shows_crowd }
import ./puzzle { standing_still }

test "a party has its full turnout, and can be won, but not by standing still" {
  party = Party { turnout: each(Turnout.all), number: each(0, 1, 2, 3, 2027, 4_294_967_295) }
  puzzle = party.puzzle()
  expect puzzle.crowd.guests.count(guest => guest.role is :reveler(_, _)) == party.turnout.revelers
  expect Game(puzzle.crowd).is_won_by(puzzle.solution)
  expect not Game(puzzle.crowd).is_won_by(standing_still)
}

test "a party's number decides its crowd" {
  first = Party { turnout: :lively, number: 1 }
  expect first.puzzle() == first.puzzle()
  expect first.puzzle() != Party { ..first, number: 2 }.puzzle()
}

// People have shared these addresses. If one of the next three tests fails, their links would open
// other crowds, so undo the change, or give the new generator a new kind of address.
table shared_crowd(turnout: Turnout) -> Str {
  :lively => """
    8v  .   .   5<  .   .   5v
    7>  .   .   9<  7<  .   F
    2>  .   .   3>  .   6v  4<
    P   .   .   10v .   .   .
    .   8>  .   .   .   7^  9<
    """
  :busy   => """
    .   .   4v  5v  .   5v  .   4v
    .   .   7>  .   4>  .   .   6<
    .   .   .   10> .   4^  .   2<
    .   .   .   4<  .   .   10< F
    5^  .   6v  3>  4^  3^  .   .
    P   8<  4>  2^  .   .   5<  9^
    """
  :packed => """
    7>  .   .   .   .   .   5v  .   .
    4v  .   2v  .   4v  9^  .   9v  9^
    P   .   .   5^  .   .   4<  .   F
    .   8<  5^  4<  .   .   .   9<  8^
    .   2>  6^  2>  3<  5>  5>  .   2<
    .   .   2^  .   3<  3>  4^  5<  3<
    2>  4^  .   2>  5<  6>  4<  .   .
    """
}

test "a shared address opens the crowd that it always has" with test_tabs {
  (name, turnout) =
    each(("lively", Turnout.lively), ("busy", Turnout.busy), ("packed", Turnout.packed))
  tab = open_tab("/?party={name}&crowd=7")
  expect shows_crowd(tab, crowd_of(shared_crowd(turnout)))
}

test "the address with the largest number opens the crowd that it always has" with test_tabs {
  crowd = """
    .   8v  .   9>  .   .   7v
    P   .   4v  .   10< 9<  F
    .   .   .   7<  .   8v  .
    .   .   7v  9>  3<  .   .
    .   .   6>  5>  .   5^  .
    """
  expect shows_crowd(open_tab("/?party=lively&crowd=4294967295"), crowd_of(crowd))
}

// A change in which crowds are passed over shows in only a few numbers, so this takes in many.
fn fingerprint(turnout: Turnout) -> Text {
  numbers = List.filled_by(100, at => u32(at * 10_101)) + [4_294_967_295]
  sketches = numbers.map(number => sketch_of(Party { turnout, number }.puzzle().crowd))
  codec.hex(sha256.sha256(sketches.join("\n"))[..8])
}

test "a hundred shared addresses of each turnout keep their crowds" {
  set_time_limit(120s)
  (turnout, expected) = each(
    (Turnout.lively, "2a4f4319c8bde993"),
    (Turnout.busy, "edf01fd19fce0281"),
    (Turnout.packed, "cfd2adf7c1711d41"),
  )
  expect fingerprint(turnout) == expected
}

test "a beeline crosses an empty plaza, but doesn't go round anybody" {
  expect is_won_by_beeline(Game(crowd_of("P . . . / . . . F")))
  expect not is_won_by_beeline(Game(crowd_of("P 2> 2< F / . . . .")))
}
