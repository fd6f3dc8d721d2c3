// Where the player is, which the address says, and which cities they've solved.
import json { Json }
import router
import storage
import ./tour { City }

data Progress { solved: List<City> = [] }
Progress is Json

live progress = storage.slot("progress", Progress {})

pub live solved = @progress.value.solved

// With no city in the address, the tour goes on from the first one that wasn't solved when the page
// opened.
var home = City.all.first_where(it => not @solved.has(it)) else City.auckland

pub live city = City.from_name(router.query("city") else "") else @home
pub live puzzle = tour.puzzle_in(@city)

pub fn go_to(city: City) { router.push("?city={city.name}") }

pub fn mark_solved() {
  here = @city
  @progress.change(it => if not it.solved.has(here) { it.solved.push(here) })
}
