import ./helpers { crowd_of, moves_of }
import ./solver

fn is_accepted(crowd: Str, solution: Str) -> Bool {
  Puzzle.checked(crowd_of(crowd), moves_of(solution)) is not none
}

test "a crowd is accepted only with a solution that wins" {
  expect is_accepted("P . . F", ">>........")
  expect not is_accepted("P . . F", ">.........")
}

test "a crowd that brings the friends together by itself is refused" {
  expect is_accepted(". . / P . / . F", "v.........")
  expect Game(crowd_of("10v . / P . / . F")).is_won_by(moves_of("v........."))
  expect not is_accepted("10v . / P . / . F", "v.........")
}

test "the friends have to start on opposite sides, at most one step in from the edge" {
  expect is_accepted(each(". P . F", "P . F .", ". P . F ."), ">.........")
  sketch = each(". . P . F", "P . F . .", ". P / F .", ". P . / . . F", "P . . / . F .")
  solution = solver.solve(Game(crowd_of(sketch))) else panic("it can't be won")
  expect not Game(crowd_of(sketch)).is_won_by(standing_still)
  expect Puzzle.checked(crowd_of(sketch), solution) is none
}

test "a crowd is refused if a reveler behind one friend shoves them all the way to the other" {
  sketch = each("10> P . F .", "P . . F 5<")
  expect Game(crowd_of(sketch)).is_won_by(moves_of(".........."))
  expect not is_accepted(sketch, "..........")
}

test "a crowd with a second player or a second friend is refused" {
  expect is_accepted("P . . F / . . . .", ">>........")
  sketch = each("P . . F / P . . F", "P . . F / P . . .", "P . . F / . . . F", "P . . F / . F . .")
  expect Game(crowd_of(sketch)).is_won_by(moves_of(">>........"))
  expect not is_accepted(sketch, ">>........")
}

test "a crowd with no player or no friend is refused" {
  expect not is_accepted(each("P . . .", ". . . F"), ">>........")
}

test "standing still is ten moves, so it can win a game" {
  expect standing_still == moves_of("..........")
  expect Game(crowd_of("P F")).is_won_by(standing_still)
}
