import ./lanes { Drawn, DrawnLimits, all_groupings, at, paces, up_to_seven }

test "a spare lane splits a group where its paces are furthest apart" {
  swimmers = [at(99), at(90), at(100), at(91), at(98)]
  limits = Limits { lanes: 2, per_lane: 6, gap: 10 }
  expect paces(arrange(swimmers, limits)) == [[90, 91], [98, 99, 100]]
}

test "swimmers at one pace are shared out evenly" {
  limits = Limits { lanes: 3, per_lane: 6, gap: 10 }
  expect arrange(List.filled(6, at(90)), limits).map(lane => lane.size) == [2, 2, 2]
}

test "the fastest lane comes first, whatever its workout" {
  swimmers = [at(120), at(80, :technique), at(100, :speed), at(90)]
  limits = Limits { lanes: 4, per_lane: 6, gap: 10 }
  expect paces(arrange(swimmers, limits)) == [[80], [90], [100], [120]]
}

test "the lanes keep the limits, and no other grouping has less friction" (
  drawn: List<Drawn>,
  pool: DrawnLimits,
) {
  (swimmers, limits) = (up_to_seven(drawn), pool.limits())
  least = all_groupings(swimmers, limits).map(other => other.sum(lane => friction(lane))).min()
    else return
  arranged = arrange(swimmers, limits)
  expect arranged.sum(lane => friction(lane)) == least
  expect arranged.flatten().sorted_by(swimmer => swimmer.id) == swimmers
  expect paces(arranged).all(lane => lane == lane.sorted())
}
