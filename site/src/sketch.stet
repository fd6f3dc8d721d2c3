// Crowds written as text, with a line for each row and a word for each spot. "P" is the player, "F"
// is the friend and "." is empty. A reveler is a hat number and one of < > ^ v, as in "3>".
import ./crowd { Crowd, Hat, Role }
import ./game { Move }
import ./grid { Direction, Plaza, Spot }

pub table arrow(direction: Direction) -> Str {
  :left  => "<"
  :right => ">"
  :up    => "^"
  :down  => "v"
}

fn read_role(word: Str) -> Role? {
  if word == "P" { return :player }
  if word == "F" { return :friend }
  facing = try Direction.all.first_where(direction => word.ends_with(arrow(direction)))
  number = try word.strip_suffix(arrow(facing))
  :reveler(try Hat.of(try number.to_int()), facing)
}

// Returns none if a word can't be read, or the rows differ in length.
pub fn read_crowd(sketch: Str) -> Crowd? {
  rows = sketch.lines()
  width = (try rows.first()).words().list().size
  var crowd = Crowd(Plaza { width: try u8.of(width), height: try u8.of(rows.size) })
  for y, row in rows {
    words = row.words().list()
    if words.size != width { return none }
    for x, word in words {
      if word != "." { _ = crowd.add(try read_role(word), Spot { x, y }) }
    }
  }

  crowd
}

// Reads moves such as ">>.^", where "." is standing still.
pub fn read_moves(text: Str) -> List<Move>? {
  var moves = List<Move>()
  for char in text.chars {
    direction = Direction.all.first_where(it => arrow(it) == "{char}")
    moves.push(if char == '.' { :stay } else { :step(try direction) })
  }

  moves
}
