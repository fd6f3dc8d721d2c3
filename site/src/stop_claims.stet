// Exactly when a called reveler is stopped. surge.stet walks along a line to find out, and these
// claims ask only who stands where.
import ./crowd { Crowd }
import ./grid { Direction, Spot }
import ./surge { Beat, is_opposed, is_pushed, landing }
import ./surge_claims { is_due }

spec fn is_ahead(from: Spot, direction: Direction, to: Spot) -> Bool {
  match direction {
    :left => to.y == from.y and to.x < from.x
    :right => to.y == from.y and to.x > from.x
    :up => to.x == from.x and to.y < from.y
    :down => to.x == from.x and to.y > from.y
  }
}

// Whether the reveler on `from` is due to step toward `to`, and every spot in between has a guest
// who doesn't push back.
spec fn push_reaches(crowd: Crowd, count: Int, from: Spot, direction: Direction, to: Spot) -> Bool {
  is_due(crowd, count, from, direction) and is_open_line(crowd, count, from, direction, to)
}

spec fn is_open_line(crowd: Crowd, count: Int, from: Spot, direction: Direction, to: Spot) -> Bool {
  is_ahead(from, direction, to) and every spot: Spot {
    if is_ahead(from, direction, spot) and is_ahead(spot, direction, to) {
      crowd.at(spot) is not none and not is_due(crowd, count, spot, direction.opposite())
    }
  }
}

// Whether this spot holds a reveler who pushes back, or is a gap that a push from beyond it
// reaches.
spec fn is_contested(crowd: Crowd, count: Int, spot: Spot, direction: Direction) -> Bool {
  back = direction.opposite()
  is_due(crowd, count, spot, back)
    or (crowd.at(spot) is none
      and any rival: Spot { push_reaches(crowd, count, rival, back, spot) })
}

// A called reveler stays put if their push reaches a contested spot, and otherwise steps forward.
pub proof fn stopped_exactly_when_opposed(
  crowd: Crowd,
  beat: Beat,
  spot: Spot,
  direction: Direction,
) {
  require direction.axis == beat.axis and is_due(crowd, beat.count, spot, direction)

  spec is_stopped = any end: Spot {
    push_reaches(crowd, beat.count, spot, direction, end)
      and is_contested(crowd, beat.count, end, direction)
  }

  claim landing(crowd, beat, spot) == if is_stopped { spot } else { spot.next(direction) }

  opposed_means_contested(crowd, beat.count, spot, direction)
}

// Of two pushes into one gap, neither wins.
pub proof fn nobody_wins_a_gap(
  crowd: Crowd,
  beat: Beat,
  one: Spot,
  direction: Direction,
  gap: Spot,
  other: Spot,
) {
  require direction.axis == beat.axis and crowd.at(gap) is none
  require push_reaches(crowd, beat.count, one, direction, gap)
  require push_reaches(crowd, beat.count, other, direction.opposite(), gap)
  claim landing(crowd, beat, one) == one and landing(crowd, beat, other) == other

  stopped_exactly_when_opposed(crowd, beat, one, direction)
  stopped_exactly_when_opposed(crowd, beat, other, direction.opposite())
}

proof fn opposed_means_contested(crowd: Crowd, count: Int, spot: Spot, direction: Direction) {
  require crowd.plaza.has(spot)
  claim is_opposed(crowd, count, spot, direction) == any end: Spot {
    is_open_line(crowd, count, spot, direction, end) and is_contested(crowd, count, end, direction)
  }

  decreases crowd.plaza.room_ahead(spot, direction)

  ahead = spot.next(direction)
  if crowd.at(ahead) is none {
    pushed_means_reached(crowd, count, ahead, direction.opposite())
  } else {
    opposed_means_contested(crowd, count, ahead, direction)
  }
}

proof fn pushed_means_reached(crowd: Crowd, count: Int, spot: Spot, direction: Direction) {
  claim is_pushed(crowd, count, spot.next(direction.opposite()), direction)
    == any from: Spot { push_reaches(crowd, count, from, direction, spot) }
  decreases max(crowd.plaza.room_ahead(spot, direction.opposite()), 0)

  behind = spot.next(direction.opposite())
  if crowd.at(behind) is not none { pushed_means_reached(crowd, count, behind, direction) }
}
