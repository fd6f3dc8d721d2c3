// Who is in the plaza, and where they stand.
import ./grid { Direction, Plaza, Spot }

pub type Hat = Int where 1 <= it <= 10
pub type Role = player | friend | reveler(hat: Hat, facing: Direction)
pub data Guest { key id: Int, role: Role, spot: Spot }

// The way that this guest sets off when a count is called, or none if it isn't their count.
pub fn Guest.stride(self, count: Int) -> Direction? {
  claim every direction: Direction {
    (result == direction) == any hat: Hat { @role == :reveler(hat, direction) and count % hat == 0 }
  }

  if @role is :reveler(hat, facing) and count % hat == 0 { facing } else { none }
}

pub type Crowd { pub readonly plaza: Plaza, pub readonly guests: List<Guest> }
  claim every guest in @guests { @plaza.has(guest.spot) }
  // Nobody shares a square.
  claim every i, one in @guests {
    every j, other in @guests { i == j or one.spot != other.spot }
  }

pub fn Crowd.new(plaza: Plaza) -> Crowd { Crowd { plaza, guests: [] } }

pub fn Crowd.at(self, spot: Spot) -> Guest? {
  claim every guest in @guests { (result == guest) == (guest.spot == spot) }
  claim if result is some(guest) { @guests.has(guest) }

  @guests.first_where(guest => guest.spot == spot)
}

pub fn Crowd.is_free(self, spot: Spot) -> Bool { @plaza.has(spot) and @at(spot) is none }

// Where the player or the friend is, or none once they've been swept out of the plaza.
pub fn Crowd.spot_of(self, role: Role) -> Spot? {
  claim (result is none) == every guest in @guests { guest.role != role }
  claim if result is some(spot) { @at(spot)?.role == role }

  @guests.first_where(guest => guest.role == role)?.spot
}

pub fn Crowd.head_count(self, role: Role) -> Int { @guests.count(guest => guest.role == role) }

// The hat numbers in this crowd that step on a count, from the lowest up.
pub fn Crowd.hats_called(self, count: Int) -> List<Hat> {
  claim every hat: Hat {
    result.has(hat)
      == (count % hat == 0
        and any guest in @guests { guest.role is :reveler(worn, _) and worn == hat })
  }

  var hats = List<Hat>()
  for guest in @guests {
    if guest.role is :reveler(hat, _) and guest.stride(count) is not none and not hats.has(hat) {
      hats.push(hat)
    }
  }

  hats.sorted()
}

// Returns false, and adds nobody, unless the spot is free.
pub fn Crowd.add(edit self, role: Role, spot: Spot) -> Bool {
  claim result == (@plaza.has(spot) and every guest in old @guests { guest.spot != spot })
  claim @plaza == old @plaza
  claim @guests
    == old @guests + if result { [Guest { id: old @guests.size, role, spot }] } else { [] }

  if not @is_free(spot) { return false }
  @guests.push(Guest { id: @guests.size, role, spot })
  true
}

// The crowd after the player's own step. The player can't push, so it's none unless the way is
// free.
pub fn Crowd.after_step(self, direction: Direction) -> Crowd? {
  // A step is taken exactly when the spot ahead is in the plaza and empty, and it ends there.
  claim (result is not none)
    == (@spot_of(:player) is some(from)
      and @plaza.has(from.next(direction))
      and every guest in @guests { guest.spot != from.next(direction) })

  claim if result is some(after) and @spot_of(:player) is some(from) {
    after.plaza == @plaza and after.spot_of(:player) == from.next(direction)
  }

  // Nobody else moves, and nobody is lost.
  claim if result is some(after) {
    after.guests.size == @guests.size and every i, guest in @guests {
      after.guests[i] == guest
        or (guest.role == :player
          and after.guests[i] == Guest { ..guest, spot: guest.spot.next(direction) })
    }
  }

  index = try @guests.find_where(guest => guest.role == :player)
  target = @guests[index].spot.next(direction)
  if not @is_free(target) { return none }

  var guests = copy @guests
  guests[index].spot = target
  Crowd { plaza: @plaza, guests }
}

// The crowd that's left of these guests, once those beyond the plaza's edge have gone.
pub fn Crowd.within(plaza: Plaza, guests: [Guest]) -> Crowd {
  proved require every i, one in guests {
    every j, other in guests { i == j or one.spot != other.spot }
  }

  Crowd { plaza, guests: guests.filter(guest => plaza.has(guest.spot)) }
}
