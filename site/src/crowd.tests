import ./helpers { crowd_of, sketch_of }

fn counts_of(role: Role) -> List<Int> {
  guest = Guest { id: 0, role, spot: Spot { x: 0, y: 0 } }
  [10, 9, 8, 7, 6, 5, 4, 3, 2, 1].filter(count => guest.stride(count) is not none)
}

test "twos go on ten, threes on nine, and both on six" {
  expect counts_of(:reveler(2, :up)) == [10, 8, 6, 4, 2]
  expect counts_of(:reveler(3, :up)) == [9, 6, 3]
  expect counts_of(:reveler(7, :up)) == [7]
  expect counts_of(:reveler(1, :up)).size == 10
  expect counts_of(:friend).is_empty()
}

test "the player steps onto a free spot, but not into a guest or out of the plaza" {
  crowd = crowd_of("P 2> . / . . F")
  expect crowd.after_step(:down).map(sketch_of) == ". 2> . / P . F"
  expect crowd.after_step(each(Direction.right, Direction.left, Direction.up)) is none
}

test "nobody can be added where somebody stands" {
  var crowd = crowd_of("P .")
  expect not crowd.add(:friend, Spot { x: 0, y: 0 })
  expect sketch_of(crowd) == "P ."
}
