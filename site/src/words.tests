import ./helpers { crowd_of }

test "a count names each hat that divides it, once, from the lowest up" {
  crowd = crowd_of("10> 9> 8> 7> 6> 5> 4> 3> 2> 2< 1> P F")
  expect coming_surge(crowd, 10) == "On 10, the ones, twos, fives and tens surge."
  expect coming_surge(crowd, 9) == "On 9, the ones, threes and nines surge."
  expect coming_surge(crowd, 8) == "On 8, the ones, twos, fours and eights surge."
  expect coming_surge(crowd, 7) == "On 7, the ones and sevens surge."
  expect coming_surge(crowd, 6) == "On 6, the ones, twos, threes and sixes surge."
  expect coming_surge(crowd, 1) == "On 1, the ones surge."
  expect coming_surge(crowd_of("P 2> F"), 1) == "On 1, nobody else moves."
}

test "only a miss by one step is so close" {
  expect headline(:apart(1)) == "So close!"
  expect headline(:apart(2)) == "Midnight, alone"
}

test "each verdict has its words" {
  expect finding(:ways(23_622)) == "23,622 ways to win." and finding(:ways(1)) == "1 way to win."
  expect finding(:short(3)) == "No way to Robin. At best you end 3 steps short."
  expect finding(:short(1)) == "No way to Robin. At best you end 1 step short."
  expect finding(:swept_out) == "No way to Robin. One of you is always swept out."
}
