// The page's layout.
import icons { Icon }
import ./board { Board }
import ./clock { TourClock }
import ./controls
import ./countdown { Countdown }
import ./crowd_actions { CrowdActions }
import ./editor { Editor }
import ./forecast { Forecast }
import ./help { Help }
import ./keys
import ./play
import ./report
import ./sharing { CopyByHand }
import ./sky { Confetti, Sky }
import ./sound
import ./targets { Targets }
import ./tour
import ./venue
import ./words

view Page() {
  <div
    class="night dark"
    class.editing={venue.is_editing}
    on.keydown={keys.press(event)}
    on.keyup={keys.release(event)}
    on.pointerdown={keys.stop_tabbing()}
    on.focusin={keys.hear_focus(event, none)}
  >
    <Sky city={venue.backdrop} count={play.called_count} is_celebrating={play.is_celebrating}/>
    <Masthead/>
    if venue.shows_notice {
      <p class="detour" role="alert">"That address doesn’t lead to a crowd, so here’s the tour."</p>
    }
    if venue.is_editing { <Editor/> } else { <Playing/> }
    <CopyByHand/>
    if play.is_celebrating { <Confetti/> }
  </div>
}

view Playing() {
  <main>
    <Brief/>
    <Stage/>
    <section class="desk">
      <report.Room/>
      <report.Status/>
      if play.shown_ending is some(ending) {
        <report.Result ending={ending}/>
      } else {
        <controls.Pad/>
      }
      <controls.Tools/>
      <p class="key-note">"Arrow keys step. Space stands still."</p>
    </section>
    <Countdown/>
    <CrowdActions/>
  </main>
}

view Masthead() {
  var is_touring = false
  var is_helping = false

  <header>
    <hgroup>
      <h1>"Ten Seconds to Midnight"</h1>
      <p class="goal">"Be right beside " <b>"Robin"</b> " when the count runs out."</p>
    </hgroup>
    <nav on.keyup={keys.hear_tab_from_outside(event)}>
      <button class="ghost" aria-label="How to play" on.click={@is_helping = true}>
        <Icon name={icons.circle_question_mark}/><span>"How to play"</span>
      </button>
      <button class="ghost" aria-label="Cities" on.click={@is_touring = true}>
        <Icon name={icons.globe}/><span>"Cities"</span>
      </button>
      <button
        class="ghost icon"
        aria-label={if sound.is_on { "Mute" } else { "Unmute" }}
        on.click={sound.toggle()}
      >
        <Icon name={if sound.is_on { icons.volume_2 } else { icons.volume_x }}/>
      </button>
    </nav>
  </header>
  if @is_helping { <Help on.close={@is_helping = false}/> }
  if @is_touring { <TourClock on.close={@is_touring = false}/> }
}

view Brief() {
  <section class="brief">
    match venue.here {
      :city(city) => {
        <p class="place">"{city.number()} of {tour.City.all.size} · {city.place}"</p>
        <h2>{city.title}</h2>
        <p class="advice">{tour.advice_in(city)}</p>
      }
      :party(party) => {
        <p class="place">"{party.turnout.title} · Crowd {party.number}"</p>
        <h2>"After-party"</h2>
        <p class="advice">
          "There’s a way through. Send this page’s address to a friend, and they’ll get the same crowd."
        </p>
      }
      :own(party) => {
        <p class="place ways">{words.finding(:ways(party.ways))}</p>
        <h2>"Private party"</h2>
        <p class="advice">"This crowd was made by hand, and there’s a way through."</p>
      }
    }
  </section>
}

// The key keeps one city's guests from sliding into the places of the next one's.
view Stage() {
  <div
    class="stage"
    class.over={play.shown_ending is not none}
    class.celebrating={play.is_celebrating}
    key={venue.here}
  >
    <Board plaza={play.game.crowd.plaza} scene={play.shown}>
      <Targets/>
      if play.is_settled { <Forecast/> }
    </Board>
  </div>
}
