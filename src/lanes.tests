import ./helpers/swimmers { Drawn, DrawnLimits, all_groupings, at, paces, up_to_seven }

const three_by_ten = Limits { lanes: 2, per_lane: 3, gap: 10 }

test "a lane takes a gap that's just at the limit, and no wider" {
  expect paces(pack([at(100), at(90)], three_by_ten)) == [[90, 100]]
  expect paces(pack([at(101), at(90)], three_by_ten)) == [[90], [101]]
}

test "the gap is from a lane's fastest swimmer to its slowest, and not between neighbors" {
  expect paces(pack([at(90), at(98), at(106)], three_by_ten)) == [[90, 98], [106]]
}

test "a full lane overflows into the next" {
  expect paces(pack([at(90), at(90), at(90), at(90)], three_by_ten)) == [[90, 90, 90], [90]]
}

test "two workouts never share a lane, even at one pace" {
  expect pack([at(90), at(90, :speed)], three_by_ten).size == 2
  expect not can_fit([at(90), at(90, :speed), at(90, :technique)], three_by_ten)
}

test "nobody needs no lanes" { expect pack([], three_by_ten).is_empty() }

test "swimmers fit just when trying every grouping finds one" (
  drawn: List<Drawn>,
  pool: DrawnLimits,
) {
  (swimmers, limits) = (up_to_seven(drawn), pool.limits())
  expect can_fit(swimmers, limits) == (all_groupings(swimmers, limits).size > 0)
}
