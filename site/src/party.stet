// The after-parties, whose crowds are made from a number so that a link can share one.
// Almost any change here would give those links other crowds, which party.tests would notice.
import random { Rng }
import ./crowd { Crowd, Hat }
import ./game { Game, all_moves, first_count }
import ./grid { Direction, Plaza, Spot }
import ./puzzle { Puzzle }
import ./solver

pub table Turnout | title: Str | width: u8 | height: u8 | revelers: Int {
  lively          | "Lively"   | 7         | 5          | 14
  busy            | "Busy"     | 8         | 6          | 22
  packed          | "Packed"   | 9         | 7          | 34
}

pub data Party { turnout: Turnout, number: u32 }

// Low numbers move most often, so there are more of them.
const hat_box: List<Hat> = [2, 2, 2, 3, 3, 3, 4, 4, 5, 5, 6, 7, 8, 9, 10]

// Gathers one crowd after another until one makes a puzzle that takes some thought.
pub fn Party.puzzle(self) -> Puzzle {
  var rng = random.new(@number)
  loop {
    start = Game(gather(@turnout, edit rng))
    solution = solver.solve_unless(start, is_hopeless) else continue
    if is_won_by_beeline(start) { continue }
    if Puzzle.checked(start.crowd, solution) is some(puzzle) { return puzzle }
  }
}

// Friends this far apart seldom meet, and making sure of that would freeze the page for seconds.
// It's quicker to try another crowd.
fn is_hopeless(game: Game) -> Bool { separation(game) > game.count() + 2 }

fn gather(turnout: Turnout, edit rng: Rng) -> Crowd {
  plaza = Plaza { width: turnout.width, height: turnout.height }
  var crowd = Crowd(plaza)
  _ = crowd.add(:player, Spot { x: 0, y: rng.below(plaza.height) })
  _ = crowd.add(:friend, Spot { x: plaza.width - 1, y: rng.below(plaza.height) })
  while crowd.guests.size < turnout.revelers + 2 {
    spot = Spot { x: rng.below(plaza.width), y: rng.below(plaza.height) }
    hat = hat_box[rng.below(hat_box.size)]
    facing = Direction.all[rng.below(4)]

    // The crowd would thin out if its revelers walked off by themselves.
    if plaza.room_ahead(spot, facing) >= first_count / hat {
      _ = crowd.add(:reveler(hat, facing), spot)
    }
  }

  crowd
}

// Whether it's enough to pick, on each count, the move that leaves the friends closest.
fn is_won_by_beeline(start: Game) -> Bool {
  var game = copy start
  while all_moves.filter_map(move => game.after(move)).min_by(separation) is some(next) {
    game = next
  }

  game.ending() == :together
}

fn separation(game: Game) -> Int {
  player = game.crowd.spot_of(:player) else return Int.max_value()
  friend = game.crowd.spot_of(:friend) else return Int.max_value()
  player.distance(friend)
}
