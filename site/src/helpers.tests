import ./crowd { Crowd }
import ./game { Game, Move }
import ./grid { Spot }
import ./sketch

// In a test, a sketch may be on one line, with " / " between its rows.
pub fn crowd_of(text: Str) -> Crowd {
  sketch.read_crowd(text.replace(" / ", "\n")) else panic("the sketch can't be read")
}

pub fn sketch_of(crowd: Crowd) -> Text {
  List
    .filled_by(crowd.plaza.height, y => {
      List.filled_by(crowd.plaza.width, x => word_at(crowd, Spot { x, y })).join(" ")
    })
    .join(" / ")
}

fn word_at(crowd: Crowd, spot: Spot) -> Text {
  guest = crowd.at(spot) else return "."
  match guest.role {
    :player => "P"
    :friend => "F"
    :reveler(hat, facing) => "{hat}{sketch.arrow(facing)}"
  }
}

pub fn moves_of(text: Str) -> List<Move> {
  sketch.read_moves(text) else panic("the moves can't be read")
}

pub fn played(crowd: Str, moves: Str) -> Game {
  Game(crowd_of(crowd)).after_all(moves_of(moves)) else panic("a move can't be made")
}
