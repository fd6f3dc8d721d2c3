import ./helpers { crowd_of }

test "a crowd can be played if it has a way to win, and standing still isn't one" {
  (row, ways, is_won_standing) = each<(Str, Int?, Bool)>(
    (". P . . F", 187_939, false),
    ("P . . F 5<", none, true),
    ("P . . 10> F", none, false),
  )
  found = Appraisal.of(crowd_of(". . . . . / {row} / . . . . ."))
  expect found.playable_ways() == ways and found.is_won_by_standing_still == is_won_standing
}
