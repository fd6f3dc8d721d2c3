// The guests. Each is drawn around the origin, and fits in a spot that's 100 units wide.
import ./crowd { Hat }
import ./grid { Direction }
import ./scene { Figure }
import ./words

pub const spot_size = 100

pub table degrees(direction: Direction) -> Int {
  :right => 0
  :down  => 90
  :left  => 180
  :up    => 270
}

fn describe(figure: Figure) -> Text {
  "{words.who(figure.role)}, column {figure.spot.x + 1}, row {figure.spot.y + 1}"
}

pub view Person(figure: Figure) {
  <g
    class="person {figure.pose.name} skin-{figure.id * 3 % 4} hair-{figure.id % 3}"
    role="img"
    aria-label={describe(figure)}
    style.translate="{figure.spot.x * spot_size}px {figure.spot.y * spot_size}px"
  >
    match figure.role {
      :player => <g class="player"><Friend name="You"/></g>
      :friend => <g class="friend"><Friend name="Robin"/></g>
      :reveler(hat, facing) => <Reveler hat={hat} facing={facing}/>
    }
  </g>
}

view Reveler(hat: Hat, facing: Direction) {
  <g class="reveler hat-{hat}">
    <rect class="spotlight" x="-47" y="-47" width="94" height="94" rx="14"/>
    <g class="body">
      <path class="coat" d="M -21 31 Q -21 14 0 14 Q 21 14 21 31 Q 0 35 -21 31 Z"/>
      <g class="hands skin"><circle cx="-23" cy="24" r="5"/><circle cx="23" cy="24" r="5"/></g>
      <circle class="hair" cy="8" r="16"/>
      if facing != :up {
        <g transform="translate({facing.dx * 4} 9)"><Face glance={facing.dx * 4}/></g>
      }
      <path class="hat" d="M -21 -31 Q 0 -35 21 -31 L 18 -3 H 25 V 1 H -25 V -3 H -18 Z"/>
      <text class="hat-number" class.two-digits={hat == 10} y="-5">"{hat}"</text>
    </g>
    <path class="arrow" d="M 33 -15 L 49 0 L 33 15 Z" transform="rotate({degrees(facing)})"/>
  </g>
}

view Face(glance: Int) {
  <circle class="skin" r="14"/>
  <g transform="translate({glance} 0)">
    <path class="eyes" d="M -5 -2 v 1 M 5 -2 v 1"/>
    <path class="mouth" d="M -4 4 Q 0 11 4 4 Z"/>
  </g>
}

view Friend(name: Str) {
  <circle class="halo" r="45"/>
  <g class="body">
    <path class="coat" d="M -22 28 Q -22 0 0 0 Q 22 0 22 28 Z"/>
    <g class="hands wool"><circle cx="-25" cy="12" r="6"/><circle cx="25" cy="12" r="6"/></g>
    <path class="wool" d="M -16 0 H 16 V 10 H 12 V 22 H 4 V 10 H -16 Z"/>
    <g transform="translate(0 -11) scale(1.15)"><Face glance={0}/></g>
    <path class="wool" d="M -17 -18 Q -16 -36 0 -36 Q 16 -36 17 -18 Z"/>
    <circle class="coat" cy="-38" r="6"/>
  </g>
  <rect class="tag" x="-33" y="25" width="66" height="22" rx="11"/>
  <text class="name" y="42">{name}</text>
}
