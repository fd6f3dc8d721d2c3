import ./helpers { crowd_of }
import ./tour

fn first_turn(sketch: Str) -> List<Scene> { turn(Game(crowd_of(sketch)), :stay) }

test "a beat is shown only if somebody steps on it" {
  expect first_turn("P 3> . F").size == 1
  expect first_turn("P 2> . F").size == 2
  expect first_turn("P 2> . F / 5v . . .").size == 3
}

test "each guest is posed by what happens to them" {
  poses = first_turn("P 2> F 3<")[1].figures.map(figure => figure.pose.name)
  expect poses == ["waiting", "ready", "shoved", "leaving"]
}

fn clash_columns(sketch: Str) -> List<(Int, Int)> {
  first_turn(sketch)[1].clashes.map(clash => (clash.one.x, clash.other.x))
}

test "a clash is marked where pushes meet" {
  expect clash_columns("2> 5< P F") == [(0, 1)]
  expect clash_columns("2> P 5< F") == [(0, 1), (1, 2)]
  expect clash_columns("2> P . 5< F") == [(1, 3)]
  expect clash_columns("2> . . 5< P F").is_empty()
}

test "every turn of the tour ends on a picture of the crowd that the rules give" {
  puzzle = tour.puzzle_in(each(tour.City.all))
  var game = Game(puzzle.crowd)
  for move in puzzle.solution {
    last = turn(game, move).last() else panic("the turn has no scenes")
    shown = last.figures.filter(it => it.pose != :leaving).map(it => (it.id, it.spot))
    game = game.after(move) else panic("the move is blocked")
    expect shown == game.crowd.guests.map(it => (it.id, it.spot))
  }
}

test "a route turns corners, and may end outside the plaza" {
  scenes = first_turn("2> P . . / . . 5^ F")
  expect route(scenes, :player).map(spot => (spot.x, spot.y)) == [(1, 0), (2, 0), (2, -1)]
  expect route(scenes, :friend).size == 1
}
