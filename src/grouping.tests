import ./helpers/swimmers { Drawn, DrawnLimits, all_groupings, at, paces, up_to_seven }

test "a spare lane splits a group where its paces are furthest apart" {
  swimmers = [at(99), at(90), at(100), at(91), at(98)]
  limits = Limits { lanes: 2, per_lane: 6, gap: 10 }
  expect paces(arrange(swimmers, limits)) == [[90, 91], [98, 99, 100]]
}

test "swimmers at one pace are shared out evenly" {
  limits = Limits { lanes: 3, per_lane: 6, gap: 10 }
  expect arrange(List.filled(6, at(90)), limits).map(lane => lane.size) == [2, 2, 2]
}

test "the fastest lane comes first, whatever its workout" {
  swimmers = [at(120), at(80, :technique), at(100, :speed), at(90)]
  limits = Limits { lanes: 4, per_lane: 6, gap: 10 }
  expect paces(arrange(swimmers, limits)) == [[80], [90], [100], [120]]
}

test "a lane is of neighbors in pace, even where mixing them would have less friction" {
  swimmers = [at(90), at(95), at(95), at(95), at(100)]
  arranged = paces(arrange(swimmers, Limits { lanes: 2, per_lane: 3, gap: 10 }))
  expect arranged == [[90, 95], [95, 95, 100]]
  expect total_friction(arranged) == 19 and total_friction([[90, 100], [95, 95, 95]]) == 14
}

// This doesn't call `friction`, so that a slip there shows.
fn total_friction(grouping: [List<Int>]) -> Int {
  var total = 0
  for lane in grouping {
    for second in 0..lane.size {
      for first in 0..second { total += 1 + (lane[first] - lane[second]).abs() }
    }
  }

  total
}

// Of any two lanes that do one workout, all of one is at least as fast as all of the other.
fn is_of_neighbors(grouping: [Lane]) -> Bool {
  for i, lane in grouping {
    for other in grouping[..i] {
      is_mixed = lane.any(a => other.any(b => a.pace < b.pace))
        and lane.any(a => other.any(b => a.pace > b.pace))
      if is_mixed and lane[0].workout == other[0].workout { return false }
    }
  }

  true
}

fn expect_best_of_neighbors(swimmers: [Swimmer], limits: Limits) {
  rivals = all_groupings(swimmers, limits).filter(rival => is_of_neighbors(rival))
  expect can_fit(swimmers, limits) == (rivals.size > 0)
  least = rivals.map(rival => total_friction(paces(rival))).min() else return
  arranged = arrange(swimmers, limits)
  expect is_of_neighbors(arranged) and total_friction(paces(arranged)) == least
  expect arranged.flatten().sorted_by(swimmer => swimmer.id) == swimmers
  expect paces(arranged).all(lane => lane == lane.sorted())
}

test "no other grouping of neighbors in pace has less friction" (
  drawn: List<Drawn>,
  pool: DrawnLimits,
) {
  expect_best_of_neighbors(up_to_seven(drawn), pool.limits())
}

// Drawn swimmers seldom tie or fill the lanes, so this tries every group of up to six at four
// paces.
test "nor has any where several swimmers tie" {
  limits = Limits { lanes: each(2, 3), per_lane: each(2, 3, 4), gap: each(5, 10) }
  var groups = [List<Swimmer>()].list()
  for pace in [90, 95, 100, 102] {
    for group in copy groups {
      for count in 1..=6 - group.size {
        more = List.filled_by(count, i => Swimmer { ..at(pace), id: "{group.size + i}" })
        groups.push(group + more)
      }
    }
  }

  expect groups.size == 210
  for group in groups { expect_best_of_neighbors(group, limits) }
}
