import random
import ./crowd { Role }
import ./grid { Plaza }
import ./helpers { crowd_of, random_crowd, sketch_of }
import ./plain

fn on(count: Int, sketch: Str) -> Text { sketch_of(after_count(crowd_of(sketch), count)) }

test "a reveler steps on the multiples of their hat, and on no other count" {
  expect on(10, "2> . / 3> .") == ". 2> / 3> ."
  expect on(9, "2> . / 3> .") == "2> . / . 3>"
  expect on(7, "2> . / 3> .") == "2> . / 3> ."
  expect on(6, "2> . / 3> .") == ". 2> / . 3>"
  expect on(2, "4> .") == "4> ."
}

test "a step pushes the whole line ahead, as far as the first gap" {
  expect on(10, "3> 2> P 7< . F .") == "3> . 2> P 7< F ."
  expect on(9, ". / F / 3^") == "F / 3^ / ."
}

test "two pushing the same way still move a line one spot" {
  expect on(10, "2> 5> P . .") == ". 2> 5> P ."
}

test "opposing pushes cancel, however many push on each side" {
  expect on(6, ". 2> 3< .") == ". 2> 3< ."
  expect on(6, ". 2> P F 3< .") == ". 2> P F 3< ."
  expect on(6, ". 6> 2> P 3< .") == ". 6> 2> P 3< ."
}

test "pushes cancel over a spot that both want, but not over two" {
  expect on(6, "2> P . F 3<") == "2> P . F 3<"
  expect on(6, "2v / P / . / F / 3^") == "2v / P / . / F / 3^"
  expect on(6, "2> P . . F 3<") == ". 2> P F 3< ."
}

test "a push that's spent in a deadlock doesn't contest the gap behind it" {
  expect on(10, "2> . 2> 2<") == ". 2> 2> 2<"
  expect on(10, "2v / . / 2v / 2^") == ". / 2v / 2v / 2^"
}

test "a canceled push goes no further, and doesn't hold back those who walk away" {
  expect on(6, "2> 3< . 3<") == "2> 3< 3< ."
  expect on(6, "2> 3< P .") == "2> 3< P ."
  expect on(6, ". 6< 2> 3< 6> P .") == "6< . 2> 3< . 6> P"
}

test "rows go before columns, so revelers whose paths cross both get their step" {
  expect on(6, ". 3v / 2> . / . .") == ". . / . 3v / . 2>"
  expect on(6, "2> 3v . / . . .") == ". 2> . / . . 3v"
}

test "whoever goes over the edge has left" { expect on(10, "5< 2> P F") == ". . 2> P" }

test "every row and every column of six spots moves as the plain version says" {
  forward = each(Direction.right, Direction.down)
  back = forward.opposite()
  kinds: List<Role?> = [none, :reveler(2, forward), :reveler(3, back), :reveler(5, back)]
  plaza = if forward == :right {
    Plaza { width: 6, height: 1 }
  } else {
    Plaza { width: 1, height: 6 }
  }

  spots = List.filled_by(6, at => Spot { x: at * forward.dx, y: at * forward.dy })
  for code in 0..4096 {
    var crowd = Crowd(plaza)
    for at, spot in spots {
      if kinds[(code >> (2 * at)) & 3] is some(role) { _ = crowd.add(role, spot) }
    }

    expect plain.cells_of(after_count(crowd, 6)) == plain.after_count(plain.cells_of(crowd), 6)
  }
}

test "a whole square moves as the plain version says, on every count" (seed: u32) {
  var rng = random.new(seed)
  crowd = random_crowd(edit rng)
  for count in 1..=10 {
    expect plain.cells_of(after_count(crowd, count))
      == plain.after_count(plain.cells_of(crowd), count)
  }
}
