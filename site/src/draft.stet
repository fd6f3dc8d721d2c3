// A crowd that the editor could make, and the edits that make one from another.
import ./crowd { Crowd, Role }
import ./grid { Plaza, Spot }

const fewest_columns = 5
pub const most_columns = 9
const fewest_rows = 3
pub const most_rows = 7

// Who is on each spot of a row. Guests have no order here, so drafts that look alike are equal.
pub type Row = List<Role?>

pub type Draft {
  pub readonly rows: List<Row>,
  pub readonly player: Spot,
  pub readonly friend: Spot,
}
  claim is_laid_out(@rows, @player, @friend)

// Whether the square has a size that's allowed, with one player in its first two columns and one
// friend in its last two.
pub spec fn is_laid_out(rows: [Row], player: Spot, friend: Spot) -> Bool {
  3 <= rows.size <= 7
    and 5 <= rows[0].size <= 9
    and 0 <= player.x <= 1
    and rows[0].size - 2 <= friend.x < rows[0].size
    and 0 <= player.y < rows.size
    and 0 <= friend.y < rows.size
    and every y, row in rows {
      row.size == rows[0].size and every x, cell in row {
        (cell == :player) == (x == player.x and y == player.y)
          and (cell == :friend) == (x == friend.x and y == friend.y)
      }
    }
}

// Returns none for rows that the editor couldn't make.
pub fn Draft.of(take rows: List<Row>) -> Draft? {
  claim if result is some(draft) { draft.rows == rows }
  claim every draft: Draft {
    if draft.rows == rows { result == draft }
  }

  if not (fewest_rows <= rows.size <= most_rows) { return none }
  width = rows[0].size
  if not (fewest_columns <= width <= most_columns) or rows.any(row => row.size != width) {
    return none
  }

  prove every draft: Draft {
    if draft.rows == rows {
      rows[draft.player.y][draft.player.x] == :player
        and rows[draft.friend.y][draft.friend.x] == :friend
    }
  }

  plaza = Plaza { width: u8(width), height: u8(rows.size) }
  (player, friend) = (try spot_in(rows, :player), try spot_in(rows, :friend))
  if not plaza.is_player_side(player) or not plaza.is_friend_side(friend) { return none }
  for y, row in rows {
    for x, cell in row {
      if (cell == :player) != (Spot { x, y } == player) { return none }
      if (cell == :friend) != (Spot { x, y } == friend) { return none }
    }
  }

  Draft { rows, player, friend }
}

fn spot_in(rows: [Row], role: Role) -> Spot? {
  claim (result is none) == every row in rows {
    every cell in row { cell != role }
  }

  claim if result is some(spot) {
    0 <= spot.y < rows.size and 0 <= spot.x < rows[spot.y].size and rows[spot.y][spot.x] == role
  }

  y = try rows.find_where(row => row.has(role))
  Spot { x: try rows[y].find(role), y }
}

pub fn Draft.first() -> Draft {
  var rows: List<Row> = List.filled(5, Row.filled(7, none))
  rows[2][0] = Role.player
  rows[2][6] = Role.friend
  Draft { rows, player: Spot { x: 0, y: 2 }, friend: Spot { x: 6, y: 2 } }
}

pub fn Draft.from_crowd(crowd: Crowd) -> Draft? {
  claim if result is some(draft) { draft.is_drawing_of(crowd) }

  Draft.of(List.filled_by(crowd.plaza.height, y => {
    List.filled_by(crowd.plaza.width, x => crowd.at(Spot { x, y })?.role)
  }))
}

pub fn Draft.width(self) -> Int { @rows[0].size }
pub fn Draft.height(self) -> Int { @rows.size }
pub fn Draft.plaza(self) -> Plaza { Plaza { width: u8(@width()), height: u8(@height()) } }

pub fn Draft.at(self, spot: Spot) -> Role? {
  if @plaza().has(spot) { @rows[spot.y][spot.x] } else { none }
}

pub spec fn Draft.is_drawing_of(self, crowd: Crowd) -> Bool {
  crowd.plaza == @plaza() and every spot: Spot { crowd.at(spot)?.role == @at(spot) }
}

pub fn Draft.crowd(self) -> Crowd {
  claim @is_drawing_of(result)

  var crowd = Crowd(@plaza())
  for y, row in @rows {
    for x, cell in row {
      invariant @is_drawn_before(crowd, x, y)

      if cell is some(role) { _ = crowd.add(role, Spot { x, y }) }
    }
  }

  crowd
}

// Whether a crowd has this draft's guests up to a spot, in reading order, and nobody after it.
spec fn Draft.is_drawn_before(self, crowd: Crowd, x: Int, y: Int) -> Bool {
  crowd.plaza == @plaza() and every spot: Spot {
    crowd.at(spot)?.role
      == if spot.y < y or (spot.y == y and spot.x < x) { @at(spot) } else { none }
  }
}

pub type Refusal =
  | friend_covered
  | friend_erased
  | not_player_side
  | not_friend_side
  | spot_taken
  | too_many_columns
  | too_few_columns
  | too_many_rows
  | too_few_rows
  | friend_in_row

// Puts somebody on a spot, or erases it if the brush is none.
pub fn Draft.painted(self, brush: Role?, spot: Spot) -> Draft {
  require @plaza().has(spot)
  spec is_a_friend = brush is some(:player | :friend)
  claim succeeds
    == (@at(spot) == brush or match brush {
      some(:player) => spot.x <= 1 and @at(spot) is none
      some(:friend) => spot.x >= @width() - 2 and @at(spot) is none
      else => @at(spot) is not some(:player | :friend)
    })

  // Nothing else changes, except that a friend who is moved leaves their old spot empty.
  claim if succeeds {
    result.plaza() == @plaza() and result.at(spot) == brush and every other: Spot {
      other == spot
        or result.at(other) == if is_a_friend and @at(other) == brush { none } else { @at(other) }
    }
  }

  present = @at(spot)
  if present == brush { return self }
  var rows = copy @rows, player = @player, friend = @friend
  match brush {
    some(:player) => {
      if not @plaza().is_player_side(spot) { fail Refusal.not_player_side }
      if present is not none { fail Refusal.spot_taken }
      rows[player.y][player.x] = none
      player = spot
    }
    some(:friend) => {
      if not @plaza().is_friend_side(spot) { fail Refusal.not_friend_side }
      if present is not none { fail Refusal.spot_taken }
      rows[friend.y][friend.x] = none
      friend = spot
    }
    else => if present is some(:player | :friend) {
      fail if brush is none { Refusal.friend_erased } else { Refusal.friend_covered }
    }
  }

  rows[spot.y][spot.x] = brush
  Draft { rows, player, friend }
}

pub fn Draft.with_row(self) -> Draft {
  claim succeeds == (@height() < 7)
  claim if succeeds {
    result.width() == @width()
      and result.height() == @height() + 1
      and every spot: Spot { result.at(spot) == @at(spot) }
  }

  if @height() == most_rows { fail Refusal.too_many_rows }
  Draft { ..self, rows: @rows + [Row.filled(@width(), none)] }
}

pub fn Draft.without_row(self) -> Draft {
  claim succeeds
    == (@height() > 3
      and every cell in @rows[@height() - 1] { cell is not some(:player | :friend) })
  claim if succeeds { result.rows == @rows[..@height() - 1] }

  prove @at(@player) == :player and @at(@friend) == :friend
  last = @height() - 1
  if @height() == fewest_rows { fail Refusal.too_few_rows }
  if @player.y == last or @friend.y == last { fail Refusal.friend_in_row }
  Draft { ..self, rows: @rows[..last] }
}

// A column comes or goes just left of the friend's, so each friend stays as far from their own
// edge.
pub fn Draft.with_column(self) -> Draft {
  claim succeeds == (@width() < 9)
  claim if succeeds {
    result.width() == @width() + 1 and result.height() == @height() and every y, row in @rows {
      result.rows[y][@friend.x] is none and result.rows[y].without(@friend.x) == row
    }
  }

  if @width() == most_columns { fail Refusal.too_many_columns }
  rows = @rows.map(row => row[..@friend.x] + [none] + row[@friend.x..])
  Draft { ..self, rows, friend: @friend.next(:right) }
}

pub fn Draft.without_column(self) -> Draft {
  claim succeeds == (@width() > 5)
  claim if succeeds { result.rows == @rows.map(row => row.without(@friend.x - 1)) }

  if @width() == fewest_columns { fail Refusal.too_few_columns }
  rows = @rows.map(row => row[..@friend.x - 1] + row[@friend.x..])
  Draft { ..self, rows, friend: @friend.next(:left) }
}
