// How the crowd moves when a count is called. It surges along the rows and then along the columns,
// so two pushes can only meet head on, and the order of the guests never matters.
import ./crowd { Crowd, Guest }
import ./grid { Axis, Direction, Spot }

pub data Beat { count: Int, axis: Axis }

// Whether this spot is a reveler's own, or is straight ahead of them.
fn is_in_path(guest: Guest, spot: Spot) -> Bool {
  :reveler(_, facing) = guest.role else return false
  match facing {
    :left => spot.y == guest.spot.y and spot.x <= guest.spot.x
    :right => spot.y == guest.spot.y and spot.x >= guest.spot.x
    :up => spot.x == guest.spot.x and spot.y <= guest.spot.y
    :down => spot.x == guest.spot.x and spot.y >= guest.spot.y
  }
}

// Whether a push in this direction reaches this spot. It starts at a reveler whose count it is, and
// passes along an unbroken line of guests until it meets one who pushes back.
pub fn is_pushed(crowd: Crowd, count: Int, spot: Spot, direction: Direction) -> Bool {
  claim if result {
    any guest in crowd.guests { guest.stride(count) == direction and is_in_path(guest, spot) }
  }

  claim terminates
  claim never panics except ["deep recursion"]
  decreases max(crowd.plaza.room_ahead(spot, direction.opposite()) + 1, 0)

  guest = crowd.at(spot) else return false
  if guest.stride(count) == direction { return true }
  if guest.stride(count) == direction.opposite() { return false }
  is_pushed(crowd, count, spot.next(direction.opposite()), direction)
}

// Whether a push from this spot would meet one coming the other way, either within its own line or
// in the empty spot that both lines are about to take.
pub fn is_opposed(crowd: Crowd, count: Int, spot: Spot, direction: Direction) -> Bool {
  require crowd.plaza.has(spot)
  claim terminates
  claim never panics except ["deep recursion"]
  decreases max(crowd.plaza.room_ahead(spot, direction), 0)

  ahead = spot.next(direction)
  back = direction.opposite()
  guest = crowd.at(ahead) else return is_pushed(crowd, count, ahead.next(direction), back)
  guest.stride(count) == back or is_opposed(crowd, count, ahead, direction)
}

pub fn is_carried(crowd: Crowd, count: Int, spot: Spot, direction: Direction) -> Bool {
  is_pushed(crowd, count, spot, direction) and not is_opposed(crowd, count, spot, direction)
}

// The way that the guest on this spot moves, or none if they stay where they are.
pub fn movement(crowd: Crowd, beat: Beat, spot: Spot) -> Direction? {
  forward = beat.axis.forward()
  if is_carried(crowd, beat.count, spot, forward) { return forward }
  if is_carried(crowd, beat.count, spot, forward.opposite()) { return forward.opposite() }
  none
}

pub fn landing(crowd: Crowd, beat: Beat, spot: Spot) -> Spot {
  require crowd.plaza.has(spot)
  claim never panics except ["deep recursion"]

  spot.next(movement(crowd, beat, spot) else return spot)
}

pub fn after_beat(crowd: Crowd, beat: Beat) -> Crowd {
  // Everybody goes to their landing, and is only lost if that's over the edge.
  claim result.plaza == crowd.plaza
  claim result.guests
    == crowd.guests
      .map(guest => Guest { ..guest, spot: landing(crowd, beat, guest.spot) })
      .filter(guest => crowd.plaza.has(guest.spot))

  // Seen from each guest's side, that's one spot at most, along the beat's axis.
  claim every after in result.guests {
    any before in crowd.guests { is_within_a_beat(before, beat.axis, after) }
  }

  claim every before in crowd.guests {
    if crowd.plaza.has(before.spot.next(beat.axis.forward()))
        and crowd.plaza.has(before.spot.next(beat.axis.forward().opposite())) {
      any after in result.guests { is_within_a_beat(before, beat.axis, after) }
    }
  }

  // A beat on which nobody steps changes nothing.
  claim if every guest in crowd.guests { guest.stride(beat.count)?.axis != beat.axis } {
    result == crowd
  }

  // Searches spend most of their time here, and most guests are in no pusher's path.
  pushers = crowd.guests.filter(guest => guest.stride(beat.count)?.axis == beat.axis)
  moved = crowd.guests.map(guest => {
    is_in_a_path = pushers.any(pusher => is_in_path(pusher, guest.spot))
    Guest {
      ..guest,
      spot: if is_in_a_path { landing(crowd, beat, guest.spot) } else { guest.spot },
    }
  })

  prove moved
    == crowd.guests.map(guest => Guest { ..guest, spot: landing(crowd, beat, guest.spot) })
  prove every one in crowd.guests {
    every other in crowd.guests {
      if one.spot != other.spot {
        landing(crowd, beat, one.spot) != landing(crowd, beat, other.spot)
      }
    }
  } by {
    nobody_collides(crowd, beat, one.spot, other.spot)
  }

  Crowd.within(crowd.plaza, moved)
}

pub fn after_count(crowd: Crowd, count: Int) -> Crowd {
  // The rows surge, and then the columns, once each.
  claim result
    == after_beat(after_beat(crowd, Beat { count, axis: :rows }), Beat { count, axis: :columns })

  // Nobody appears or changes hats, and only a guest who stood at the edge can be lost.
  claim result.plaza == crowd.plaza
  claim every after in result.guests {
    any before in crowd.guests { is_same_guest_nearby(before, after) }
  }

  claim every before in crowd.guests {
    if 0 < before.spot.x < crowd.plaza.width - 1 and 0 < before.spot.y < crowd.plaza.height - 1 {
      any after in result.guests { is_same_guest_nearby(before, after) }
    }
  }

  // If the count is nobody's, then nobody moves.
  claim if every guest in crowd.guests { guest.stride(count) is none } { result == crowd }

  halfway = after_beat(crowd, Beat { count, axis: :rows })
  after_beat(halfway, Beat { count, axis: :columns })
}

spec fn is_within_a_beat(before: Guest, axis: Axis, after: Guest) -> Bool {
  is_same_guest_nearby(before, after)
    and if axis == :rows { after.spot.y == before.spot.y } else { after.spot.x == before.spot.x }
}

// A count moves a guest at most one spot along their row, and one along their column.
spec fn is_same_guest_nearby(before: Guest, after: Guest) -> Bool {
  after.id == before.id
    and after.role == before.role
    and (after.spot.x - before.spot.x).abs() <= 1
    and (after.spot.y - before.spot.y).abs() <= 1
}

// A mover carries the guest ahead along, and two who make for the same spot oppose each other.
proof fn nobody_collides(crowd: Crowd, beat: Beat, one: Spot, other: Spot) {
  require crowd.at(one) is not none and crowd.at(other) is not none and one != other
  claim landing(crowd, beat, one) != landing(crowd, beat, other)
}
