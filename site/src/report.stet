// How the game stands, in words.
import ./game { Ending }
import ./hints { Hint }
import ./play
import ./venue
import ./words

pub view Status() {
  <p class="news" role="status" class.sr-only={play.shown_ending is not none and play.hint is none}>
    if play.was_blocked { "You can only step onto a free spot. You can’t push. " }
    if play.hint is some(hint) {
      <Advice hint={hint}/>
    } else if play.shown_ending is some(ending) {
      {words.story(ending)}
    } else if play.game.ending() is not none {
      "Hold your breath…"
    } else if not play.was_blocked {
      <b>"Your move. "</b>
      {words.coming_surge(play.game.crowd, play.game.count())}
    }
  </p>
}

view Advice(hint: Hint) {
  match hint {
    :make(move) => {
      <b>"{words.move_name(move)}. "</b>
      "That leads to Robin."
    }
    :go_back(count) => {
      "There’s no way to Robin from here. "
      <button class="link" on.click={play.rewind_to(count)}>"Rewind to {count}"</button>
    }
  }
}

pub view Result(ending: Ending) {
  <section class="result" class.won={ending == :together}>
    <h2>{words.headline(ending)}</h2>
    <p>{words.story(ending)}</p>
    if ending == :together {
      <Onward/>
    } else {
      <button class="primary" autofocus on.click={play.start_over()}>"Try again"</button>
    }
  </section>
}

view Onward() {
  match venue.here {
    :city(city) => if city.next() is some(next) {
      <button class="primary" autofocus on.click={venue.go_to(next)}>"On to {next.title}"</button>
    } else {
      <button class="primary" autofocus on.click={venue.throw_party(:packed)}>
        "To the after-party"
      </button>
    }
    :party(party) => <button class="primary" autofocus on.click={venue.throw_party(party.turnout)}>
      "Another crowd"
    </button>
    :own(_) => <button class="primary" autofocus on.click={venue.open_editor()}>
      "Make a crowd"
    </button>
  }
}
