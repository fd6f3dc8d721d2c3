import random { Rng }
import ./crowd { Crowd, Hat }
import ./draft { Draft }
import ./game { Game, Move, all_moves }
import ./grid { Direction, Plaza, Spot }
import ./sketch

// In a test, a sketch may be on one line, with " / " between its rows.
pub fn crowd_of(text: Str) -> Crowd {
  sketch.read_crowd(text.replace(" / ", "\n")) else panic("the sketch can't be read")
}

pub fn draft_of(text: Str) -> Draft {
  Draft.from_crowd(crowd_of(text)) else panic("the editor couldn't make that")
}

pub fn sketch_of(crowd: Crowd) -> Text {
  List
    .filled_by(crowd.plaza.height, y => {
      List.filled_by(crowd.plaza.width, x => word_at(crowd, Spot { x, y })).join(" ")
    })
    .join(" / ")
}

fn word_at(crowd: Crowd, spot: Spot) -> Text {
  guest = crowd.at(spot) else return "."
  match guest.role {
    :player => "P"
    :friend => "F"
    :reveler(hat, facing) => "{hat}{sketch.arrow(facing)}"
  }
}

pub fn moves_of(text: Str) -> List<Move> {
  sketch.read_moves(text) else panic("the moves can't be read")
}

pub fn played(crowd: Str, moves: Str) -> Game {
  Game(crowd_of(crowd)).after_all(moves_of(moves)) else panic("a move can't be made")
}

// A small square, anywhere from empty to full, with the two friends anywhere in it. Low hats are
// the commonest, so that pushes often meet.
pub fn random_crowd(edit rng: Rng) -> Crowd {
  plaza = Plaza { width: u8(rng.between(2, 7)), height: u8(rng.between(1, 6)) }
  var spots = List.filled_by(Int(plaza.width) * plaza.height, at => Spot {
    x: at % plaza.width,
    y: at / plaza.width,
  })

  rng.shuffle(edit spots)
  var crowd = Crowd(plaza)
  _ = crowd.add(:player, spots[0])
  _ = crowd.add(:friend, spots[1])
  for spot in spots[2..rng.between(2, spots.size)] {
    hat: Hat = rng.between(1, rng.between(2, 10))
    _ = crowd.add(:reveler(hat, Direction.all[rng.below(4)]), spot)
  }

  crowd
}

// A draft of any size, anywhere from empty to two thirds full.
pub fn random_draft(edit rng: Rng) -> Draft {
  plaza = Plaza { width: u8(rng.between(5, 9)), height: u8(rng.between(3, 7)) }
  var crowd = Crowd(plaza)
  _ = crowd.add(:player, Spot { x: rng.below(2), y: rng.below(plaza.height) })
  _ = crowd.add(:friend, Spot { x: plaza.width - 1 - rng.below(2), y: rng.below(plaza.height) })
  for _ in 0..rng.below(Int(plaza.width) * plaza.height) {
    spot = Spot { x: rng.below(plaza.width), y: rng.below(plaza.height) }
    hat: Hat = rng.between(1, 10)
    _ = crowd.add(:reveler(hat, Direction.all[rng.below(4)]), spot)
  }

  Draft.from_crowd(crowd) else panic("the editor couldn't make that")
}

// Every position of a game that's played at random in a random crowd, from its start to its end.
pub fn random_positions(seed: u32) -> List<Game> {
  var rng = random.new(seed)
  var game = Game(random_crowd(edit rng))
  var positions: List<Game> = [game]
  while rng.choice(all_moves.filter_map(move => game.after(move))) is some(next) {
    game = next
    positions.push(game)
  }

  positions
}
