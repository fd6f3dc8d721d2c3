import ./crowd { Role }
import ./grid { Plaza }
import ./helpers { crowd_of, sketch_of }

fn on(count: Int, sketch: Str) -> Text { sketch_of(after_count(crowd_of(sketch), count)) }

test "a reveler steps on the multiples of their hat, and on no other count" {
  expect on(10, "2> . / 3> .") == ". 2> / 3> ."
  expect on(9, "2> . / 3> .") == "2> . / . 3>"
  expect on(7, "2> . / 3> .") == "2> . / 3> ."
  expect on(6, "2> . / 3> .") == ". 2> / . 3>"
  expect on(2, "4> .") == "4> ."
}

test "a step pushes the whole line ahead, as far as the first gap" {
  expect on(10, "3> 2> P 7< . F .") == "3> . 2> P 7< F ."
  expect on(9, ". / F / 3^") == "F / 3^ / ."
}

test "two pushing the same way still move a line one spot" {
  expect on(10, "2> 5> P . .") == ". 2> 5> P ."
}

test "opposing pushes cancel, however many push on each side" {
  expect on(6, ". 2> 3< .") == ". 2> 3< ."
  expect on(6, ". 2> P F 3< .") == ". 2> P F 3< ."
  expect on(6, ". 6> 2> P 3< .") == ". 6> 2> P 3< ."
}

test "pushes cancel over a spot that both want, but not over two" {
  expect on(6, "2> P . F 3<") == "2> P . F 3<"
  expect on(6, "2v / P / . / F / 3^") == "2v / P / . / F / 3^"
  expect on(6, "2> P . . F 3<") == ". 2> P F 3< ."
}

test "a push that's spent in a deadlock doesn't contest the gap behind it" {
  expect on(10, "2> . 2> 2<") == ". 2> 2> 2<"
  expect on(10, "2v / . / 2v / 2^") == ". / 2v / 2v / 2^"
}

test "a canceled push goes no further, and doesn't hold back those who walk away" {
  expect on(6, "2> 3< . 3<") == "2> 3< 3< ."
  expect on(6, "2> 3< P .") == "2> 3< P ."
  expect on(6, ". 6< 2> 3< 6> P .") == "6< . 2> 3< . 6> P"
}

test "rows go before columns, so revelers whose paths cross both get their step" {
  expect on(6, ". 3v / 2> . / . .") == ". . / . 3v / . 2>"
  expect on(6, "2> 3v . / . . .") == ". 2> . / . . 3v"
}

test "whoever goes over the edge has left" { expect on(10, "5< 2> P F") == ". . 2> P" }

// A second version of the rule, for one row. It follows each push forward, where the real one asks
// about each guest in turn.
fn plain_surge(row: [Role?], count: Int) -> List<Role?> {
  pushes = row.map(cell => {
    if cell is some(:reveler(hat, facing)) and count % hat == 0 { facing.dx } else { 0 }
  })

  var shifts = List.filled(row.size, 0)
  for from, push in pushes {
    if push == 0 or is_canceled(row, pushes, from) { continue }
    var at = from
    while 0 <= at < row.size and row[at] is not none {
      shifts[at] = push
      at += push
    }
  }

  var after: List<Role?> = List.filled(row.size, none)
  for at, cell in row {
    if cell is not none and 0 <= at + shifts[at] < row.size { after[at + shifts[at]] = cell }
  }

  after
}

// Looks ahead for a push coming back: any in this line, or the nearest one past a single gap.
fn is_canceled(row: [Role?], pushes: [Int], from: Int) -> Bool {
  var gaps = 0, at = from + pushes[from]
  while 0 <= at < row.size and gaps < 2 {
    if row[at] is none { gaps += 1 }
    if pushes[at] == -pushes[from] { return true }
    if pushes[at] == pushes[from] and gaps == 1 { return false }
    at += pushes[from]
  }

  false
}

test "every line of six spots moves as the plain version says" {
  kinds: List<Role?> = [none, :reveler(2, :right), :reveler(3, :left), :reveler(5, :left)]
  for code in 0..4096 {
    row = List.filled_by(6, x => kinds[(code >> (2 * x)) & 3])
    var crowd = Crowd(Plaza { width: 6, height: 1 })
    for x, cell in row {
      if cell is some(role) { _ = crowd.add(role, Spot { x, y: 0 }) }
    }

    after = after_count(crowd, 6)
    expect List.filled_by(6, x => after.at(Spot { x, y: 0 })?.role) == plain_surge(row, 6)
  }
}
