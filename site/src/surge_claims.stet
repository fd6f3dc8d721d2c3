// What the brief says of a surge, in terms of hats and spots. The public lemmas only ask where
// each guest lands, and not how surge.stet decides that.
import ./crowd { Crowd, Guest }
import ./grid { Direction, Spot }
import ./surge { Beat, is_opposed, is_pushed, landing }

pub spec fn is_due(crowd: Crowd, count: Int, spot: Spot, direction: Direction) -> Bool {
  crowd.at(spot)?.role is some(:reveler(hat, facing)) and count % hat == 0 and facing == direction
}

spec fn moves(crowd: Crowd, beat: Beat, spot: Spot, direction: Direction) -> Bool {
  crowd.at(spot) is not none and landing(crowd, beat, spot) == spot.next(direction)
}

// Whether a reveler straight ahead is due to step back this way, with at most `gaps` empty spots
// in between.
spec fn has_oncoming(
  crowd: Crowd,
  count: Int,
  spot: Spot,
  direction: Direction,
  gaps: Int,
) -> Bool {
  decreases max(crowd.plaza.room_ahead(spot, direction), 0)

  if not crowd.plaza.has(spot) { return false }
  ahead = spot.next(direction)
  if not crowd.plaza.has(ahead) { return false }
  if crowd.at(ahead) is none {
    return gaps > 0 and has_oncoming(crowd, count, ahead, direction, gaps - 1)
  }

  is_due(crowd, count, ahead, direction.opposite())
    or has_oncoming(crowd, count, ahead, direction, gaps)
}

// A reveler whose hat divides the count takes a step forward, unless another is coming head on.
pub proof fn the_called_step(crowd: Crowd, beat: Beat, spot: Spot, direction: Direction) {
  require direction.axis == beat.axis and is_due(crowd, beat.count, spot, direction)
  claim moves(crowd, beat, spot, direction) or has_oncoming(crowd, beat.count, spot, direction, 1)

  opposition_is_oncoming(crowd, beat.count, spot, direction)
}

// Anybody else moves only when the guest right behind them moves into their spot.
pub proof fn nobody_else_steps_unaided(crowd: Crowd, beat: Beat, spot: Spot, direction: Direction) {
  require crowd.plaza.has(spot) and moves(crowd, beat, spot, direction)
  claim direction.axis == beat.axis
  claim is_due(crowd, beat.count, spot, direction)
    or moves(crowd, beat, spot.next(direction.opposite()), direction)
}

// Whoever moves pushes the guest ahead of them the same way.
pub proof fn movers_push(crowd: Crowd, beat: Beat, spot: Spot, direction: Direction) {
  require crowd.plaza.has(spot)
    and moves(crowd, beat, spot, direction)
    and crowd.at(spot.next(direction)) is not none
  claim moves(crowd, beat, spot.next(direction), direction)
}

// Nobody advances against a push that's coming back along their line, and a reveler is never pushed
// backward on their own count.
pub proof fn opposing_pushes_cancel(crowd: Crowd, beat: Beat, spot: Spot, direction: Direction) {
  require crowd.plaza.has(spot)
  claim if has_oncoming(crowd, beat.count, spot, direction, 0) {
    not moves(crowd, beat, spot, direction)
  }

  claim if is_due(crowd, beat.count, spot, direction.opposite()) {
    not moves(crowd, beat, spot, direction)
  }

  oncoming_line_opposes(crowd, beat.count, spot, direction)
}

pub proof fn nobody_jumps(crowd: Crowd, beat: Beat, spot: Spot) {
  require crowd.plaza.has(spot)
  claim spot.distance(landing(crowd, beat, spot)) <= 1
}

proof fn oncoming_line_opposes(crowd: Crowd, count: Int, spot: Spot, direction: Direction) {
  require crowd.plaza.has(spot)
  claim if has_oncoming(crowd, count, spot, direction, 0) {
    is_opposed(crowd, count, spot, direction)
  }

  decreases crowd.plaza.room_ahead(spot, direction)

  ahead = spot.next(direction)
  if crowd.plaza.has(ahead) { oncoming_line_opposes(crowd, count, ahead, direction) }
}

proof fn opposition_is_oncoming(crowd: Crowd, count: Int, spot: Spot, direction: Direction) {
  require crowd.plaza.has(spot)
  claim if is_opposed(crowd, count, spot, direction) {
    has_oncoming(crowd, count, spot, direction, 1)
  }

  claim if is_pushed(crowd, count, spot.next(direction), direction.opposite()) {
    has_oncoming(crowd, count, spot, direction, 0)
  }

  decreases crowd.plaza.room_ahead(spot, direction)

  ahead = spot.next(direction)
  if crowd.plaza.has(ahead) { opposition_is_oncoming(crowd, count, ahead, direction) }
}
