// The tour's crowds, each with a solution. They're constants, so they're checked as the page is
// built, and a crowd that fails its check stops the build.
import ./puzzle { Puzzle }
import ./sketch

fn checked(solution: Str, drawing: Str) -> Puzzle {
  crowd = sketch.read_crowd(drawing) else panic("the crowd can't be read")
  moves = sketch.read_moves(solution) else panic("the solution can't be read")
  Puzzle.checked(crowd, moves) else panic("the crowd fails its check")
}

pub const auckland = checked(
  ">>v.......",
  """
    .   .   .   2v  6>  .   8<
    P   .   .   2^  8>  .   .
    2>  .   .   .   .   .   .
    4>  .   6<  2v  .   .   F
    4>  .   .   2^  .   .   2<
    """,
)

pub const sydney = checked(
  ">><^>...>.",
  """
    .   .   .   .   .   .   .
    2>  .   2<  2v  3>  .   2<
    .   3v  .   3^  .   .   .
    P   .   3^  .   3^  .   F
    .   2^  .   2^  .   .   3^
    """,
)

pub const tokyo = checked(
  ">.>..^v>>>",
  """
    5^  .   4v  .   .   .   4v
    .   3>  .   2>  2<  .   F
    .   4v  .   5>  .   .   .
    P   .   .   5<  .   3^  .
    .   3^  2>  .   4^  3<  2<
    """,
)

pub const shanghai = checked(
  ">><^.>>>>.",
  """
    .   3>  .   .   9v  7v  .
    .   .   6v  7v  6v  8<  F
    P   .   .   2v  2>  .   7<
    .   .   9^  2^  8^  .   9<
    3>  .   8<  .   10< .   10^
    """,
)

pub const mumbai = checked(
  ">>^^><>^>^",
  """
    .   5v  .   .   6^  3v  .
    3>  4v  4>  .   .   2<  F
    .   2>  2>  4^  .   2<  6^
    P   .   3<  .   5<  .   .
    .   .   2>  .   .   .   2<
    """,
)

pub const dubai = checked(
  ">.^..>>>>v",
  """
    .   .   4v  .   .   .   .   6v
    6>  .   8>  2v  8<  4v  .   .
    .   3^  3v  .   .   2<  4v  F
    P   .   .   3^  5^  5<  6>  .
    .   8v  .   3^  .   .   3<  3^
    .   5^  2>  .   2<  .   .   .
    """,
)

pub const cairo = checked(
  "^>>.v>>>^>",
  """
    3v  .   9<  3v  .   .   .   .
    .   .   .   5<  9v  7>  .   5v
    .   4v  .   .   .   4^  2v  .
    .   .   7v  3^  .   7>  .   F
    P   2>  3^  9<  .   5<  2^  .
    .   .   2>  4<  .   .   .   4^
    """,
)

pub const paris = checked(
  ">^v>>^>>^^",
  """
    .   .   .   .   .   6v  3<  .
    .   6v  2>  3v  4<  8<  .   3<
    4>  5>  3<  6v  .   10> .   .
    P   .   .   .   .   3^  .   F
    .   .   10> .   8<  .   4^  5^
    2<  5^  .   2>  8^  .   .   3^
    """,
)

pub const london = checked(
  ">>.>vvv>>^",
  """
    2>  4<  1>  8v  5>  1<  .   4<
    4>  3v  .   8^  .   .   3v  .
    P   .   .   2>  .   6<  .   .
    .   5^  .   .   9<  10v .   10>
    .   3^  7>  6v  3<  .   .   F
    .   .   9>  .   1v  7^  .   4^
    """,
)

pub const rio = checked(
  "^>>>v.v^>^",
  """
    3v  7>  4v  .   5>  .   .   3<  7v
    5>  3>  .   .   3v  9>  .   6^  9v
    .   .   .   8^  8^  .   .   .   .
    P   .   2<  .   .   .   3v  8<  .
    2>  .   5>  .   2>  2<  .   .   F
    6^  3^  4>  .   2<  .   .   2^  6^
    .   .   2v  4<  .   7>  .   9>  .
    """,
)

pub const new_york = checked(
  "v>v<>>v>>>",
  """
    4>  .   3<  3<  9>  3>  .   8v  3<
    4>  .   .   10v 10> .   2v  8^  3v
    .   4v  6v  .   .   3<  4^  4v  6v
    P   9<  3v  2v  .   .   9^  .   F
    .   .   8^  4^  7>  5>  7v  .   .
    2>  .   5<  .   7^  .   2v  .   2>
    6v  4v  2^  10> .   5^  2^  .   .
    """,
)

pub const san_francisco = checked(
  ">.>.v>v>>^",
  """
    .   9>  8v  .   1>  4v  .   .   4v
    .   9v  .   8<  .   8>  3^  9>  5<
    P   .   .   5>  .   5^  .   3v  F
    10> 7<  .   1>  .   .   .   .   .
    .   2>  2<  3^  .   10v 4v  6<  .
    3^  2^  4^  2>  .   3<  6^  2<  7^
    7^  .   .   4>  6^  .   10^ 3<  .
    """,
)
