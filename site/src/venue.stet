// Where the player is, which the address says, and which cities they've solved.
import router
import storage
import ./draft { Draft }
import ./link
import ./party { Party, Turnout }
import ./private_party { PrivateParty }
import ./progress { Progress }
import ./tour { City }

pub type Venue = city(City) | party(Party) | own(PrivateParty)

live saved = storage.slot("progress", Progress())

pub live solved = City.all.filter(city => @saved.value.has(city))

// With no city in the address, the tour goes on from the first one that wasn't solved when the page
// opened.
var home = City.all.first_where(it => not @solved.has(it)) else City.auckland

live requested = read_address()

pub live here = @requested else Venue.city(@home)

live asks_for_a_crowd =
  ["city", "own", "party", "crowd"].any(name => router.query(name) is not none)

live is_address_broken = @asks_for_a_crowd and @requested is none

// The editor stands in for the tour's city.
pub live is_editing = router.query("editor") is not none and not @asks_for_a_crowd

// Whether to say that the address leads to no crowd.
pub var shows_notice = false

task follow_address {
  restart on @is_address_broken

  @shows_notice = @is_address_broken
}

pub fn drop_notice() { @shows_notice = false }

pub live puzzle = match @here {
  :city(city) => tour.puzzle_in(city)
  :party(party) => party.puzzle()
  :own(party) => party.puzzle
}

// The city whose skyline is drawn. A party borrows one, and so does the editor.
pub live backdrop = match @here {
  :city(city) => if @is_editing { City.new_york } else { city }
  :party(party) => City.all[Int(party.number) % City.all.size]
  :own(_) => City.new_york
}

fn read_address() -> Venue? {
  if router.query("city") is some(name) { return :city(try City.from_name(name)) }
  if router.query("own") is some(text) {
    return :own(try PrivateParty.of(try link.read_draft(text)))
  }

  turnout = try Turnout.from_name(try router.query("party"))
  number = try (try router.query("crowd")).to_int()
  :party(Party { turnout, number: try u32.of(number) })
}

pub fn go_to(city: City) { router.push("?city={city.name}") }

pub fn party_query(party: Party) -> Href { "?party={party.turnout.name}&crowd={party.number}" }

pub fn own_query(draft: Draft) -> Href { "?own={link.spell(draft)}" }

pub fn throw_party(turnout: Turnout) {
  router.push(party_query(Party { turnout, number: u32(Random.below(1_000_000)) }))
}

pub fn throw_private_party(draft: Draft) { router.push(own_query(draft)) }

pub fn open_editor() {
  if not @is_editing { router.push("?editor") }
}

pub fn mark_solved() {
  :city(city) = @here else return
  @saved.change(it => it.add_win(city))
}
