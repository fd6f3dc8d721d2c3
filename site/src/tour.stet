// Twelve cities, in the order that midnight reaches them.
import ./puzzle { Puzzle }
import ./tour_crowds

pub table City  | title: Str      | place: Str {
  auckland      | "Auckland"      | "Aotea Square"
  sydney        | "Sydney"        | "Circular Quay"
  tokyo         | "Tokyo"         | "Shibuya Crossing"
  shanghai      | "Shanghai"      | "People’s Square"
  mumbai        | "Mumbai"        | "Gateway of India"
  dubai         | "Dubai"         | "Burj Plaza"
  cairo         | "Cairo"         | "Opera Square"
  paris         | "Paris"         | "Trocadéro"
  london        | "London"        | "Trafalgar Square"
  rio           | "Rio"           | "Praça Mauá"
  new_york      | "New York"      | "Times Square"
  san_francisco | "San Francisco" | "Union Square"
}

pub fn City.number(self) -> Int { Int(self) + 1 }

pub fn City.next(self) -> City? { City.all.get(Int(self) + 1) }

pub table puzzle_in(city: City) -> Puzzle {
  :auckland      => tour_crowds.auckland
  :sydney        => tour_crowds.sydney
  :tokyo         => tour_crowds.tokyo
  :shanghai      => tour_crowds.shanghai
  :mumbai        => tour_crowds.mumbai
  :dubai         => tour_crowds.dubai
  :cairo         => tour_crowds.cairo
  :paris         => tour_crowds.paris
  :london        => tour_crowds.london
  :rio           => tour_crowds.rio
  :new_york      => tour_crowds.new_york
  :san_francisco => tour_crowds.san_francisco
}

pub table advice_in(city: City) -> Str {
  :auckland      => "Revelers step on each multiple of their hat. Slip in front of a two, and let it carry you."
  :sydney        => "Threes go on 9, 6 and 3. Robin gets shoved too, so aim for where Robin will be."
  :tokyo         => "Fours go on 8 and 4, and fives on 10 and 5. Sometimes the best step is none."
  :shanghai      => "A hat above five steps just once. Each is a door that opens on its own number."
  :mumbai        => "Opposing pushes cancel. Between two of them is a safe place to stand."
  :dubai         => "Rows surge first, and then columns. One count can shove you round a corner."
  :cairo         => "A push stops at a gap. Fill the gap yourself, and it passes through you."
  :paris         => "Robin is about to be swept out of the square, unless you get in somebody’s way."
  :london        => "Every number is a multiple of one, so the ones go on every count, even the last."
  :rio           => "There’s no walking through this carnival. Hop from one conga line to the next."
  :new_york      => "It’s the tightest crowd of the night. Look down the countdown before you commit."
  :san_francisco => "This is the last midnight of the tour, and it takes every trick you know."
}
