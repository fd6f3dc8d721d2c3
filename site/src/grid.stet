// Spots and directions on the paving. Columns count from the left, and rows from the top.

pub type Axis = rows | columns

pub table Direction | dx: Int | dy: Int | axis: Axis {
  left              | -1      | 0       | :rows
  right             | 1       | 0       | :rows
  up                | 0       | -1      | :columns
  down              | 0       | 1       | :columns
}

pub fn Direction.opposite(self) -> Direction {
  claim result.dx == -@dx and result.dy == -@dy

  match self {
    :left => :right
    :right => :left
    :up => :down
    :down => :up
  }
}

pub fn Axis.forward(self) -> Direction {
  claim result.axis == self

  if self == :rows { :right } else { :down }
}

pub data Spot { x: Int, y: Int }

pub fn Spot.next(self, direction: Direction) -> Spot {
  claim (result.x, result.y) == match direction {
    :left => (@x - 1, @y)
    :right => (@x + 1, @y)
    :up => (@x, @y - 1)
    :down => (@x, @y + 1)
  }

  claim (direction.axis == :rows) == (result.y == @y)

  Spot { x: @x + direction.dx, y: @y + direction.dy }
}

// How many steps apart two spots are. Nobody steps diagonally.
pub fn Spot.distance(self, other: Spot) -> Int { (@x - other.x).abs() + (@y - other.y).abs() }

// The town square. It's called a plaza here, since each of its spots is a square too.
pub data Plaza { width: u8, height: u8 }

pub fn Plaza.has(self, spot: Spot) -> Bool { 0 <= spot.x < @width and 0 <= spot.y < @height }

// The friends start on opposite sides: the player in the first two columns, and the friend in the
// last two. In a plaza too narrow for that, neither side reaches past the middle.
pub fn Plaza.is_player_side(self, spot: Spot) -> Bool { spot.x < @side_width() }
pub fn Plaza.is_friend_side(self, spot: Spot) -> Bool { spot.x >= Int(@width) - @side_width() }

fn Plaza.side_width(self) -> Int { min(2, Int(@width) / 2) }

// How many spots there are between this one and the edge.
pub fn Plaza.room_ahead(self, spot: Spot, direction: Direction) -> Int {
  match direction {
    :left => spot.x
    :right => Int(@width) - 1 - spot.x
    :up => spot.y
    :down => Int(@height) - 1 - spot.y
  }
}
