// The tour as a clock face, with a city at each hour.
import icons { Icon }
import math { tau }
import ./modal { Modal }
import ./party { Turnout }
import ./tour { City }
import ./venue

pub view TourClock(on.close) {
  <Modal
    title="Chase midnight west"
    subtitle="{venue.solved.size} of {City.all.size} cities solved"
    class="tour"
    aria-label="The tour"
    on.close={on.close()}
  >
    <div class="clock">
      <Dial hour={venue.backdrop.number()}/>
      for city in City.all {
        <Hour
          city={city}
          on.pick={
            venue.go_to(city)
            on.close()
          }
        />
      }
    </div>
    <div class="parties">
      <p><b>"After-party"</b><small>"A new crowd every time"</small></p>
      for turnout in Turnout.all {
        <button
          on.click={
            venue.throw_party(turnout)
            on.close()
          }
        >
          {turnout.title}
        </button>
      }
    </div>
    <div class="parties">
      <p><b>"Private party"</b><small>"Design your own"</small></p>
      <button
        on.click={
          venue.open_editor()
          on.close()
        }
      >
        "Make a crowd"
      </button>
    </div>
  </Modal>
}

view Dial(hour: Int) {
  <svg viewBox="-50 -50 100 100" aria-hidden="true">
    <circle class="ticks" r="25" pathLength="60"/>
    <path class="hand" d="M 0 3 V -21"/>
    <path class="hand short" d="M 0 3 V -15" transform="rotate({hour * 30})"/>
    <circle class="pin" r="1.8"/>
  </svg>
}

view Hour(city: City, on.pick) {
  live angle = tau * F64(city.number()) / 12.0
  live is_solved = venue.solved.has(city)

  <button
    class="plain hour"
    class.solved={@is_solved}
    aria-label={if @is_solved { "{city.title}, solved" } else { city.title }}
    autofocus={venue.here == :city(city)}
    style.left="{50.0 + 41.0 * @angle.sin()}%"
    style.top="{50.0 - 41.0 * @angle.cos()}%"
    on.click={on.pick()}
  >
    <b>
      if @is_solved { <Icon name={icons.sparkles}/> } else { "{city.number()}" }
    </b>
    <span>{city.title}</span>
  </button>
}
