// A crowd that the editor could make, and the edits that make one from another.
import ./crowd { Crowd, Role }
import ./grid { Plaza, Spot }

const fewest_columns = 5
const most_columns = 9
const fewest_rows = 3
const most_rows = 7

// Who is on each spot of a row. Guests have no order here, so drafts that look alike are equal.
pub type Row = List<Role?>

pub type Draft {
  pub readonly rows: List<Row>,
  pub readonly player_row: Int,
  pub readonly friend_row: Int,
}
  claim is_laid_out(@rows, @player_row, @friend_row)

// Whether the square has a size that's allowed, with one player in its first column and one friend
// in its last.
pub spec fn is_laid_out(rows: [Row], player_row: Int, friend_row: Int) -> Bool {
  3 <= rows.size <= 7
    and 5 <= rows[0].size <= 9
    and 0 <= player_row < rows.size
    and 0 <= friend_row < rows.size
    and every y, row in rows {
      row.size == rows[0].size and every x, cell in row {
        (cell == :player) == (x == 0 and y == player_row)
          and (cell == :friend) == (x == row.size - 1 and y == friend_row)
      }
    }
}

// Returns none for rows that the editor couldn't make.
pub fn Draft.of(take rows: List<Row>) -> Draft? {
  claim if result is some(draft) { draft.rows == rows }
  claim every draft: Draft {
    if draft.rows == rows { result == draft }
  }

  if not (fewest_rows <= rows.size <= most_rows) { return none }
  width = rows[0].size
  if not (fewest_columns <= width <= most_columns) or rows.any(row => row.size != width) {
    return none
  }

  player_row = try rows.find_where(row => row[0] == :player)
  friend_row = try rows.find_where(row => row[width - 1] == :friend)
  for y, row in rows {
    for x, cell in row {
      if (cell == :player) != (x == 0 and y == player_row) { return none }
      if (cell == :friend) != (x == width - 1 and y == friend_row) { return none }
    }
  }

  Draft { rows, player_row, friend_row }
}

pub fn Draft.first() -> Draft {
  var rows: List<Row> = List.filled(5, Row.filled(7, none))
  rows[2][0] = Role.player
  rows[2][6] = Role.friend
  Draft { rows, player_row: 2, friend_row: 2 }
}

pub fn Draft.from_crowd(crowd: Crowd) -> Draft? {
  claim if result is some(draft) { draft.is_drawing_of(crowd) }

  Draft.of(List.filled_by(crowd.plaza.height, y => {
    List.filled_by(crowd.plaza.width, x => crowd.at(Spot { x, y })?.role)
  }))
}

pub fn Draft.width(self) -> Int { @rows[0].size }
pub fn Draft.height(self) -> Int { @rows.size }
pub fn Draft.plaza(self) -> Plaza { Plaza { width: u8(@width()), height: u8(@height()) } }

pub fn Draft.at(self, spot: Spot) -> Role? {
  if @plaza().has(spot) { @rows[spot.y][spot.x] } else { none }
}

pub spec fn Draft.is_drawing_of(self, crowd: Crowd) -> Bool {
  crowd.plaza == @plaza() and every spot: Spot { crowd.at(spot)?.role == @at(spot) }
}

pub fn Draft.crowd(self) -> Crowd {
  claim @is_drawing_of(result)

  var crowd = Crowd(@plaza())
  for y, row in @rows {
    for x, cell in row {
      invariant @is_drawn_before(crowd, x, y)

      if cell is some(role) { _ = crowd.add(role, Spot { x, y }) }
    }
  }

  crowd
}

// Whether a crowd has this draft's guests up to a spot, in reading order, and nobody after it.
spec fn Draft.is_drawn_before(self, crowd: Crowd, x: Int, y: Int) -> Bool {
  crowd.plaza == @plaza() and every spot: Spot {
    crowd.at(spot)?.role
      == if spot.y < y or (spot.y == y and spot.x < x) { @at(spot) } else { none }
  }
}

pub type Refusal =
  | friend_covered
  | friend_erased
  | not_first_column
  | not_last_column
  | spot_taken
  | too_many_columns
  | too_few_columns
  | too_many_rows
  | too_few_rows
  | friend_in_row

// Puts somebody on a spot, or erases it if the brush is none.
pub fn Draft.painted(self, brush: Role?, spot: Spot) -> Draft {
  require @plaza().has(spot)
  spec is_a_friend = brush is some(:player | :friend)
  claim succeeds
    == (@at(spot) == brush or match brush {
      some(:player) => spot.x == 0 and @at(spot) is none
      some(:friend) => spot.x == @width() - 1 and @at(spot) is none
      else => @at(spot) is not some(:player | :friend)
    })

  // Nothing else changes, except that a friend who is moved leaves their old spot empty.
  claim if succeeds {
    result.plaza() == @plaza() and result.at(spot) == brush and every other: Spot {
      other == spot
        or result.at(other) == if is_a_friend and @at(other) == brush { none } else { @at(other) }
    }
  }

  present = @at(spot)
  if present == brush { return self }
  var rows = copy @rows, player_row = @player_row, friend_row = @friend_row
  match brush {
    some(:player) => {
      if spot.x != 0 { fail Refusal.not_first_column }
      if present is not none { fail Refusal.spot_taken }
      rows[player_row][spot.x] = none
      player_row = spot.y
    }
    some(:friend) => {
      if spot.x != @width() - 1 { fail Refusal.not_last_column }
      if present is not none { fail Refusal.spot_taken }
      rows[friend_row][spot.x] = none
      friend_row = spot.y
    }
    else => if present is some(:player | :friend) {
      fail if brush is none { Refusal.friend_erased } else { Refusal.friend_covered }
    }
  }

  rows[spot.y][spot.x] = brush
  Draft { rows, player_row, friend_row }
}

pub fn Draft.with_row(self) -> Draft {
  claim succeeds == (@height() < 7)
  claim if succeeds {
    result.width() == @width()
      and result.height() == @height() + 1
      and every spot: Spot { result.at(spot) == @at(spot) }
  }

  if @height() == most_rows { fail Refusal.too_many_rows }
  Draft { ..self, rows: @rows + [Row.filled(@width(), none)] }
}

pub fn Draft.without_row(self) -> Draft {
  claim succeeds
    == (@height() > 3
      and every cell in @rows[@height() - 1] { cell is not some(:player | :friend) })
  claim if succeeds { result.rows == @rows[..@height() - 1] }

  last = @height() - 1
  if @height() == fewest_rows { fail Refusal.too_few_rows }
  if @player_row == last or @friend_row == last { fail Refusal.friend_in_row }
  Draft { ..self, rows: @rows[..last] }
}

// A column comes or goes just left of the last, so both friends stay on their own sides.
pub fn Draft.with_column(self) -> Draft {
  claim succeeds == (@width() < 9)
  claim if succeeds {
    result.width() == @width() + 1 and result.height() == @height() and every y, row in @rows {
      result.rows[y][@width() - 1] is none and result.rows[y].without(@width() - 1) == row
    }
  }

  if @width() == most_columns { fail Refusal.too_many_columns }
  Draft { ..self, rows: @rows.map(row => row[..row.size - 1] + [none, row[row.size - 1]]) }
}

pub fn Draft.without_column(self) -> Draft {
  claim succeeds == (@width() > 5)
  claim if succeeds { result.rows == @rows.map(row => row.without(@width() - 2)) }

  if @width() == fewest_columns { fail Refusal.too_few_columns }
  Draft { ..self, rows: @rows.map(row => row[..row.size - 2] + [row[row.size - 1]]) }
}
