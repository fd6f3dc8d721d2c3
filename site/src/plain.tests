// A second version of the rules, for tests to compare with. It keeps a cell for each spot, and
// calls none of the real rules' code.
import ./crowd { Crowd, Role }
import ./game { Ending, Move }
import ./grid { Direction }
import ./verdict { Verdict }

pub type Cells = List<List<Role?>>

pub fn cells_of(crowd: Crowd) -> Cells {
  var cells: Cells = List.filled(crowd.plaza.height, List<Role?>.filled(crowd.plaza.width, none))
  for guest in crowd.guests { cells[guest.spot.y][guest.spot.x] = guest.role }
  cells
}

// The cells after the player's move, or none if it's blocked.
pub fn after_move(cells: Cells, move: Move) -> Cells? {
  (x, y) = try find(cells, :player)
  (to_x, to_y) = match move {
    :stay => return cells
    :step(:left) => (x - 1, y)
    :step(:right) => (x + 1, y)
    :step(:up) => (x, y - 1)
    :step(:down) => (x, y + 1)
  }

  if not (0 <= to_y < cells.size and 0 <= to_x < cells[y].size) { return none }
  if cells[to_y][to_x] is not none { return none }
  var after = copy cells
  after[y][x] = none
  after[to_y][to_x] = Role.player
  after
}

pub fn after_rows(cells: Cells, count: Int) -> Cells {
  cells.map(row => surge_line(row, count, :left, :right))
}

pub fn after_count(cells: Cells, count: Int) -> Cells {
  columns = transposed(after_rows(cells, count))
  transposed(columns.map(column => surge_line(column, count, :up, :down)))
}

pub fn ending(cells: Cells, counts_left: Int) -> Ending? {
  (x, y) = find(cells, :player) else return :player_swept_out
  (friend_x, friend_y) = find(cells, :friend) else return :friend_swept_out
  if counts_left > 0 { return none }
  spots_between = (x - friend_x).abs() + (y - friend_y).abs() - 1
  if spots_between == 0 { :together } else { :apart(spots_between) }
}

pub fn verdict(start: Cells) -> Verdict {
  found = endings(start)
  if found.get(:together) is some(count) { return :ways(count) }
  misses = found.keys().filter_map(end => if end is :apart(steps) { steps } else { none })
  :short(misses.min() else return :swept_out)
}

pub fn is_won_standing(start: Cells) -> Bool {
  var cells = copy start
  for count in reverse 1..=10 { cells = after_count(cells, count) }
  ending(cells, 0) == :together
}

// How many sequences of moves lead to each ending. It plays all games at once, a count at a time.
fn endings(start: Cells) -> Map<Ending, Int> {
  moves: List<Move> = [:step(:up), :step(:down), :stay, :step(:left), :step(:right)]
  var found = Map<Ending, Int>(), games = Map<Cells, Int>()
  games[start] = 1
  for count in reverse 1..=10 {
    var later = Map<Cells, Int>()
    for cells, ways in games {
      for stepped in moves.filter_map(move => after_move(cells, move)) {
        after = after_count(stepped, count)
        if ending(after, count - 1) is some(end) {
          found.get_or_insert(end, 0) += ways
        } else {
          later.get_or_insert(after, 0) += ways
        }
      }
    }

    games = later
  }

  found
}

// The column and row of the first guest with this role.
pub fn find(cells: Cells, role: Role) -> (Int, Int)? {
  for y, row in cells {
    if row.find(role) is some(x) { return (x, y) }
  }

  none
}

fn transposed(cells: Cells) -> Cells {
  List.filled_by(cells[0].size, x => cells.map(row => row[x]))
}

// Surges one row or column. It follows each push forward, where the real rule asks about each guest
// in turn.
fn surge_line(line: [Role?], count: Int, back: Direction, forward: Direction) -> List<Role?> {
  pushes = line.map(cell => {
    some(:reveler(hat, facing)) = cell else return 0
    if count % hat != 0 {
      0
    } else if facing == forward {
      1
    } else if facing == back {
      -1
    } else {
      0
    }
  })

  var shifts = List.filled(line.size, 0)
  for from, push in pushes {
    if push == 0 or is_canceled(line, pushes, from) { continue }
    var at = from
    while 0 <= at < line.size and line[at] is not none {
      shifts[at] = push
      at += push
    }
  }

  var after: List<Role?> = List.filled(line.size, none)
  for at, cell in line {
    if cell is not none and 0 <= at + shifts[at] < line.size { after[at + shifts[at]] = cell }
  }

  after
}

// Looks ahead for a push coming back: any in this line, or the nearest one past a single gap.
fn is_canceled(line: [Role?], pushes: [Int], from: Int) -> Bool {
  var gaps = 0, at = from + pushes[from]
  while 0 <= at < line.size and gaps < 2 {
    if line[at] is none { gaps += 1 }
    if pushes[at] == -pushes[from] { return true }
    if pushes[at] == pushes[from] and gaps == 1 { return false }
    at += pushes[from]
  }

  false
}
