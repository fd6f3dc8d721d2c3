import random
import ./helpers { draft_of, random_draft }
import ./tour

// People have shared addresses like these. If this fails, their links would open other crowds.
test "a spelling keeps its crowd" {
  (text, sketch) = each(
    ("5x3-eee3de-PeeeF-10reeee", ". . . 3v . / P . . . F / 10> . . . ."),
    ("6x3-1l2r3u4d5lF-6r7u8d9l10u1d-Peeeee", "1< 2> 3^ 4v 5< F / 6> 7^ 8v 9< 10^ 1v / P . . . . ."),
    ("5x3-2rPeee-eeeee-eeeF10l", "2> P . . . / . . . . . / . . . F 10<"),
  )
  expect read_draft(text) == draft_of(sketch) and spell(draft_of(sketch)) == text
}

expect spell(Draft.first()) == "7x5-eeeeeee-eeeeeee-PeeeeeF-eeeeeee-eeeeeee"

expect read_draft("7x5-eee2d6re8l-Pee2u8ree-2reeeeee-4re6l2deeF-4ree2uee2l")?.crowd()
  == tour.puzzle_in(:auckland).crowd

test "any other spelling is refused, and so is a crowd that the editor couldn't make" {
  text = each(
    "",
    "5x3",
    "0x0",
    "5x3-eee3de-PeeeF",
    "5x3-eee3de-PeeeF-10reeee.",
    "5x3-eee3de-PeeeF-10reeee-",
    "5x3-eee03de-PeeeF-eeeee",
    "5x3-eee11de-PeeeF-eeeee",
    "5x3-eee0de-PeeeF-eeeee",
    "5x3-eee3De-PeeeF-eeeee",
    "05x3-eeeee-PeeeF-eeeee",
    "5X3-eeeee-PeeeF-eeeee",
    "3x5-eeeee-PeeeF-eeeee",
    "5x3-eeeeee-PeeeF-eeee",
    "5x3-eeeee-PeeeF-eeeee-eeeee",
    "5x3-eeeee-eePeF-eeeee",
    "5x3-eeeee-PeFee-eeeee",
    "5x3-Peeee-PeeeF-eeeee",
    "5x3-eeeee-Peeee-eeeee",
    "4x3-eeee-PeeF-eeee",
    "5x2-eeeee-PeeeF",
    "10x3-eeeeeeeeee-PeeeeeeeeF-eeeeeeeeee",
    "5x8-PeeeF{"-eeeee".repeat(7)}",
    "5xé-eeeee-PeeeF-eeeee",
    "9x7-{"e".repeat(100_000)}",
  )
  expect read_draft(text) is none
}

test "every draft reads back, and no slip in its spelling leads to it" (seed: u32, slip: u8) {
  var rng = random.new(seed)
  draft = random_draft(edit rng)
  text = spell(draft)
  expect read_draft(text) == draft

  at = rng.below(text.size)
  expect read_draft("{text[..at]}{text[at + 1..]}") != draft

  // A 1 can become a 10.
  expect read_draft("{text[..at]}{Char(slip)}{text[at..]}") is none or slip == '0'
}
