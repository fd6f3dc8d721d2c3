// What there is to draw of a crowd at each moment of a turn.
import ./crowd { Crowd, Guest, Role }
import ./game { Game, Move }
import ./grid { Axis, Spot }
import ./surge { Beat }

// A reveler is ready if the count is theirs.
pub type Pose = waiting | ready | shoved | leaving

pub data Figure { key id: Int, role: Role, spot: Spot, pose: Pose }

// Two pushes cancel halfway between these spots.
pub data Clash { one: Spot, other: Spot }

pub data Scene { count: Int, figures: List<Figure>, clashes: List<Clash> = [] }

// The guests who are still in the plaza at the end of a scene.
spec fn guests_in(figures: [Figure]) -> [Guest] {
  figures
    .filter(figure => figure.pose != :leaving)
    .map(figure => Guest { id: figure.id, role: figure.role, spot: figure.spot })
}

fn figure_of(guest: Guest, count: Int) -> Figure {
  pose: Pose = if guest.stride(count) is none { :waiting } else { :ready }
  Figure { id: guest.id, role: guest.role, spot: guest.spot, pose }
}

pub fn before_count(crowd: Crowd, count: Int) -> Scene {
  claim guests_in(result.figures) == crowd.guests and result.count == count

  // The revelers who are lit are exactly those whose hats divide the count.
  claim every figure in result.figures {
    (figure.pose == :ready) == (figure.role is :reveler(hat, _) and count % hat == 0)
  }

  Scene { count, figures: crowd.guests.map(guest => figure_of(guest, count)) }
}

// The player's move, and then each beat in which something happens. It's empty for a blocked move.
pub fn turn(game: Game, move: Move) -> List<Scene> {
  claim result.is_empty() == (game.after(move) is none)

  // It opens on the player's move, and closes on the very crowd that the game goes on with.
  claim if game.crowd_after(move) is some(stepped) {
    guests_in(result[0].figures) == stepped.guests
  }

  claim if game.after(move) is some(next) {
    guests_in(result[result.size - 1].figures) == next.crowd.guests
  }

  var crowd = game.crowd_after(move) else return []
  var scenes: List<Scene> = [before_count(crowd, game.count())]
  spec stepped = crowd
  spec halfway = surge.after_beat(stepped, Beat { count: game.count(), axis: :rows })
  for done, axis in Axis.all {
    invariant crowd == match done {
      0 => stepped
      1 => halfway
      else => surge.after_count(stepped, game.count())
    }

    invariant scenes.size > 0 and guests_in(scenes[0].figures) == stepped.guests
    invariant guests_in(scenes[scenes.size - 1].figures) == crowd.guests

    beat = Beat { count: game.count(), axis }
    if crowd.guests.any(guest => guest.stride(beat.count)?.axis == axis) {
      figures = crowd.guests.map(guest => surging(guest, crowd, beat))
      proof figures_land(crowd, beat, crowd.guests)
      scenes.push(Scene { count: beat.count, figures, clashes: clashes(crowd, beat) })
      crowd = surge.after_beat(crowd, beat)
    }
  }

  scenes
}

fn surging(guest: Guest, crowd: Crowd, beat: Beat) -> Figure {
  claim result.id == guest.id and result.role == guest.role
  claim result.spot == surge.landing(crowd, beat, guest.spot)
  claim (result.pose == :leaving) == not crowd.plaza.has(result.spot)

  var figure = figure_of(guest, beat.count)
  figure.spot = surge.landing(crowd, beat, guest.spot)
  if figure.spot != guest.spot and figure.pose == :waiting { figure.pose = :shoved }
  if not crowd.plaza.has(figure.spot) { figure.pose = :leaving }
  figure
}

fn clashes(crowd: Crowd, beat: Beat) -> List<Clash> {
  forward = beat.axis.forward()
  crowd.guests.filter_map(guest => {
    ahead = guest.spot.next(forward)
    other = if crowd.is_free(ahead) { ahead.next(forward) } else { ahead }
    is_head_on = surge.is_pushed(crowd, beat.count, guest.spot, forward)
      and surge.is_pushed(crowd, beat.count, other, forward.opposite())
    if is_head_on { Clash { one: guest.spot, other } } else { none }
  })
}

// The spots that the player or the friend passes through during these scenes.
pub fn route(scenes: [Scene], role: Role) -> List<Spot> {
  var spots = List<Spot>()
  for scene in scenes {
    figure = scene.figures.first_where(it => it.role == role) else continue
    if spots.last() != figure.spot { spots.push(figure.spot) }
  }

  spots
}

proof fn figures_land(crowd: Crowd, beat: Beat, guests: [Guest]) {
  require every guest in guests { crowd.plaza.has(guest.spot) }
  claim guests_in(guests.map(guest => surging(guest, crowd, beat)))
    == guests
      .map(guest => Guest { ..guest, spot: surge.landing(crowd, beat, guest.spot) })
      .filter(guest => crowd.plaza.has(guest.spot))

  if guests.size > 0 { figures_land(crowd, beat, guests[..guests.size - 1]) }
}
