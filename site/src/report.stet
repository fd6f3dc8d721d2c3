// How the game stands, in words.
import browser
import ./arrival
import ./draft { most_columns, most_rows }
import ./game { Ending, first_count }
import ./hints { Hint }
import ./play
import ./venue
import ./words

const blocked_step = "You can only step onto a free spot. You can’t push. "
const no_way = "There’s no way to Robin from here. "
const try_again = "Try again"

fn rewind_label(count: Int) -> Text { "Rewind to {count}" }

// An ending tells the same story, so then the status line is only for screen readers. A hint still
// has to be seen.
live is_status_hidden = play.shown_ending is not none and play.hint is none

pub view Status() {
  <p class="news" role="status" class.sr-only={@is_status_hidden}>
    if play.was_blocked { {blocked_step} }
    if play.hint is some(hint) {
      <Advice hint={hint}/>
    } else if play.shown_ending is some(ending) {
      {words.story(ending)}
    } else if play.game.ending() is not none {
      "Hold your breath…"
    } else if not play.was_blocked {
      <b>"Your move. "</b>
      {words.coming_surge(play.game.crowd, play.game.count())}
    }
  </p>
}

view Advice(hint: Hint) {
  match hint {
    :make(move) => {
      <b>"{words.move_name(move)}. "</b>
      "That leads to Robin."
    }
    :go_back(count) => {
      {no_way}
      <button class="link" on.click={play.rewind_to(count)}>{rewind_label(count)}</button>
    }
  }
}

// The loss that takes the most room to tell is the widest miss, between opposite corners of the
// largest square. It's one less than that distance, since you only have to reach Robin's side.
const longest_loss = Ending.apart((most_columns - 1) + (most_rows - 1) - 1)

// Unseen copies of the longest status and the longest loss keep room for whatever is said, in any
// font and at any width. So no message or ending moves the tools. report.css draws the words from
// `data-words`, so that they take up room without being part of the page's text.
pub view Room() {
  <p class="news-room" data-words="{blocked_step}{no_way}{rewind_label(first_count)}"></p>
  <div class="result-room">
    <div class="headline" data-words={words.headline(longest_loss)}></div>
    <p data-words={words.story(longest_loss)}></p>
    <span class="button" data-words={try_again}></span>
  </div>
}

// This covers the pad's place. While it's new, no tap or click can press its button or take the
// focus from it.
pub view Result(ending: Ending) {
  <section
    id={arrival.ending_id}
    class="result"
    class.won={ending == :together}
    class.covers-news={@is_status_hidden}
    class.new={arrival.is_new}
    on.mousedown={if arrival.is_new { event.prevent_default() }}
  >
    <h2 class="headline">{words.headline(ending)}</h2>
    <p>{words.story(ending)}</p>
    if ending == :together {
      <Onward/>
    } else {
      <NextButton on.press={play.start_over()}>{try_again}</NextButton>
    }
  </section>
}

view Onward() {
  match venue.here {
    :city(city) => if city.next() is some(next) {
      <NextButton on.press={venue.go_to(next)}>"On to {next.title}"</NextButton>
    } else {
      <NextButton on.press={venue.throw_party(:packed)}>"To the after-party"</NextButton>
    }
    :party(party) => <NextButton on.press={venue.throw_party(party.turnout)}>
      "Another crowd"
    </NextButton>
    :own(_) => <NextButton on.press={venue.open_editor()}>"Make a crowd"</NextButton>
  }
}

// It takes the focus without the scroll that autofocus would make.
view NextButton(on.press, children: view()) {
  <button class="primary" on.mount={element.focus(prevent_scroll: true)} on.click={on.press()}>
    children()
  </button>
}
