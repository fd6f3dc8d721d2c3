import ./game { all_moves }
import ./grid { Direction, Plaza }
import ./helpers { crowd_of, random_positions }
import ./plain
import ./tour

fn first_turn(sketch: Str) -> List<Scene> { turn(Game(crowd_of(sketch)), :stay) }

test "a beat is shown only if somebody steps on it" {
  expect first_turn("P 3> . F").size == 1
  expect first_turn("P 2> . F").size == 2
  expect first_turn("P 2> . F / 5v . . .").size == 3
}

test "each guest is posed by what happens to them" {
  poses = first_turn("P 2> F 3<")[1].figures.map(figure => figure.pose.name)
  expect poses == ["waiting", "ready", "shoved", "leaving"]
}

fn clash_columns(sketch: Str) -> List<(Int, Int)> {
  first_turn(sketch)[1].clashes.map(clash => (clash.one.x, clash.other.x))
}

test "a clash is marked where pushes meet" {
  expect clash_columns("2> 5< P F") == [(0, 1)]
  expect clash_columns("2> P 5< F") == [(0, 1), (1, 2)]
  expect clash_columns("2> P . 5< F") == [(1, 3)]
  expect clash_columns("2> . . 5< P F").is_empty()
}

test "every turn of the tour ends on a picture of the crowd that the rules give" {
  puzzle = tour.puzzle_in(each(tour.City.all))
  var game = Game(puzzle.crowd)
  for move in puzzle.solution {
    last = turn(game, move).last() else panic("the turn has no scenes")
    shown = last.figures.filter(it => it.pose != :leaving).map(it => (it.id, it.spot))
    game = game.after(move) else panic("the move is blocked")
    expect shown == game.crowd.guests.map(it => (it.id, it.spot))
  }
}

fn cells_in(scene: Scene, plaza: Plaza) -> plain.Cells {
  var cells: plain.Cells = List.filled(plaza.height, List<Role?>.filled(plaza.width, none))
  for figure in scene.figures {
    if figure.pose != :leaving { cells[figure.spot.y][figure.spot.x] = figure.role }
  }

  cells
}

fn without_repeats<T: Equal + Copy>(items: [T]) -> List<T> {
  var kept = List<T>()
  for item in items {
    if kept.last() != item { kept.push(item) }
  }

  kept
}

test "winning or losing, a turn shows the step, then the rows, then the columns" (seed: u32) {
  for game in random_positions(seed).filter(it => it.ending() is none) {
    for move in all_moves {
      scenes = turn(game, move)
      stepped = plain.after_move(plain.cells_of(game.crowd), move) else {
        expect scenes.is_empty()
        continue
      }

      stages = [
        stepped,
        plain.after_rows(stepped, game.count()),
        plain.after_count(stepped, game.count()),
      ]
      expect without_repeats(scenes.map(it => cells_in(it, game.crowd.plaza)))
        == without_repeats(stages)
      expect scenes.all(it => it.count == game.count())

      // A friend's route has each spot that they stand on, and then one outside if they're lost.
      for role in [Role.player, :friend] {
        inside = without_repeats(stages.filter_map(cells => plain.find(cells, role)))
        spots = route(scenes, role)
        expect spots[..inside.size].map(spot => (spot.x, spot.y)) == inside
        expect spots[inside.size..].map(spot => game.crowd.plaza.has(spot))
          == if plain.find(stages[2], role) is none { [false] } else { [] }
      }
    }
  }
}

test "a friend who goes over the edge on the rows is gone before the columns surge" {
  scenes = first_turn("P 2> F / 5v . . / . . .")
  expect scenes[1].figures.filter(it => it.pose == :leaving).map(it => it.role) == [:friend]
  expect scenes[2].figures.all(it => it.role != :friend)
  expect route(scenes, :friend).map(spot => (spot.x, spot.y)) == [(2, 0), (3, 0)]
}

test "a route turns corners, and may end outside the plaza" {
  scenes = first_turn("2> P . . / . . 5^ F")
  expect route(scenes, :player).map(spot => (spot.x, spot.y)) == [(1, 0), (2, 0), (2, -1)]
  expect route(scenes, :friend).size == 1
}

// Whether there's a spark straight ahead of this figure, in their own line of guests.
fn meets_a_spark(scene: Scene, figure: Figure, facing: Direction) -> Bool {
  var spot = figure.spot
  while scene.figures.any(it => it.spot == spot) {
    if scene.clashes.any(clash => spot == clash.one or spot == clash.other) { return true }
    spot = spot.next(facing)
  }

  false
}

test "a stopped reveler has a spark to show why, and nobody at a spark moves" (seed: u32) {
  for game in random_positions(seed) {
    scenes = turn(game, :stay)
    rows_surge = game.crowd.guests.any(guest => guest.stride(game.count())?.axis == :rows)
    for at in 1..scenes.size {
      scene = scenes[at]
      axis = if at == 1 and rows_surge { Axis.rows } else { Axis.columns }
      for figure in scene.figures {
        has_moved = scenes[at - 1].figures.any(it => it.id == figure.id and it.spot != figure.spot)
        is_called = figure.role is :reveler(hat, _) and game.count() % hat == 0
        if figure.pose != :leaving {
          expect (figure.pose == :ready) == is_called
          expect (figure.pose == :shoved) == (has_moved and not is_called)
        }

        if scene.clashes.any(it => figure.spot == it.one or figure.spot == it.other) {
          expect not has_moved
        }

        if is_called and not has_moved and figure.role is :reveler(_, facing) {
          if facing.axis == axis { expect meets_a_spark(scene, figure, facing) }
        }
      }
    }
  }
}
