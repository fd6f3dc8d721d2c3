// What there is to draw of a crowd at one moment.
import ./crowd { Crowd, Role }
import ./grid { Spot }

// A reveler is ready if the coming count is theirs.
pub type Pose = waiting | ready

pub data Figure { key id: Int, role: Role, spot: Spot, pose: Pose }

pub fn before_count(crowd: Crowd, count: Int) -> List<Figure> {
  crowd.guests.map(guest => {
    pose: Pose = if guest.stride(count) is none { :waiting } else { :ready }
    Figure { id: guest.id, role: guest.role, spot: guest.spot, pose }
  })
}
