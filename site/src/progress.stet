// The cities that have been solved, as they're saved.
import json { Json }
import ./tour { City }

// Another version of the page may have saved a name that this one doesn't know. It's read as
// `unknown`, and written back as it was. The saved format needs that case beside the cities' own,
// and `City` is a table, whose cases can't hold anything. So the cities are listed again here, and
// `name_of` has to cover each. Plain text would do only if old progress were declared lost, since
// `stet accept` can't check that change against what's saved.
pub type Name =
  | auckland
  | sydney
  | tokyo
  | shanghai
  | mumbai
  | dubai
  | cairo
  | paris
  | london
  | rio
  | new_york
  | san_francisco
  | unknown(json.Unknown)

pub Name is Json

table name_of(city: City) -> Name {
  :auckland      => :auckland
  :sydney        => :sydney
  :tokyo         => :tokyo
  :shanghai      => :shanghai
  :mumbai        => :mumbai
  :dubai         => :dubai
  :cairo         => :cairo
  :paris         => :paris
  :london        => :london
  :rio           => :rio
  :new_york      => :new_york
  :san_francisco => :san_francisco
}

pub type Progress { solved: List<Name> = [] }
pub Progress is Json

pub fn Progress.new() -> Progress { Progress {} }

pub fn Progress.has(self, city: City) -> Bool { @solved.has(name_of(city)) }

pub fn Progress.add_win(edit self, city: City) {
  // Every name stays where it was, whether or not it's a city's.
  claim @solved.size >= old @solved.size and @solved[..old @solved.size] == old @solved

  // This city is now solved, and no other has changed.
  claim every other: City { @has(other) == (other == city or old @has(other)) }

  if not @has(city) { @solved.push(name_of(city)) }
}
