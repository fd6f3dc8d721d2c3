import ./helpers { crowd_of, sketch_of }

test "a sketch puts each guest where it shows them" {
  crowd = crowd_of("P 10v . / 2< 3^ F")
  expect crowd.plaza == Plaza { width: 3, height: 2 }
  expect crowd.spot_of(:friend) == Spot { x: 2, y: 1 }
  expect crowd.spot_of(:reveler(10, :down)) == Spot { x: 1, y: 0 }
  expect sketch_of(crowd) == "P 10v . / 2< 3^ F"
}

test "a sketch with a mistake is refused" {
  expect read_crowd(each("", "P 0> F", "P 11> F", "P 2 F", "P > F", "P F\n.")) is none
}
