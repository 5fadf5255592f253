// A proof that swimmers who fit still do when some of them leave. None of this is compiled.
import ../share/swimming { Limits }
import ./lanes {
  Grouping, Lane, Swimmer, everyone_in, fits, fits_as, is_valid_grouping, is_valid_lane,
}

pub proof fn some_still_fit(staying: [Swimmer], gone: [Swimmer], all: [Swimmer], limits: Limits) {
  require is_permutation(staying + gone, all) and fits(all, limits)
  claim fits(staying, limits)
  decreases gone.size

  if gone.is_empty() {
    prove every grouping: Grouping {
      if is_valid_grouping(grouping.lanes, all, limits) { fits(staying, limits) }
    } by {
      fits_as(grouping.lanes, staying, limits)
    }

    return
  }

  others = staying + gone[1..]
  prove is_permutation(others + [gone[0]], all)
  prove every grouping: Grouping {
    if is_valid_grouping(grouping.lanes, all, limits) { fits(others, limits) }
  } by {
    prove everyone_in(grouping.lanes).has(gone[0])
    leaving_keeps_limits(grouping.lanes, gone[0], limits)
    prove every swimmer: Swimmer {
      everyone_in(without(grouping.lanes, gone[0])).count_of(swimmer) == others.count_of(swimmer)
    } by {
      only_the_leaver_goes(grouping.lanes, gone[0], swimmer)
    }

    fits_as(without(grouping.lanes, gone[0]), others, limits)
  }

  some_still_fit(staying, gone[1..], others, limits)
}

// Takes a swimmer out of their lane, and leaves everyone else where they are.
spec fn without(grouping: [Lane], leaver: Swimmer) -> [Lane] {
  claim result.size <= grouping.size

  lane = grouping.first() else return []
  place = lane.find(leaver) else return [lane] + without(grouping[1..], leaver)
  if lane.size == 1 { grouping[1..] } else { [lane.without(place)] + grouping[1..] }
}

proof fn leaving_keeps_limits(grouping: [Lane], leaver: Swimmer, limits: Limits) {
  require every lane in grouping { is_valid_lane(lane, limits) }
  claim every lane in without(grouping, leaver) { is_valid_lane(lane, limits) }

  if grouping.size > 0 { leaving_keeps_limits(grouping[1..], leaver, limits) }
}

proof fn only_the_leaver_goes(grouping: [Lane], leaver: Swimmer, swimmer: Swimmer) {
  require everyone_in(grouping).has(leaver)
  claim everyone_in(without(grouping, leaver)).count_of(swimmer) + Int(swimmer == leaver)
    == everyone_in(grouping).count_of(swimmer)

  (lane, rest) = (grouping[0], grouping[1..])
  prove identical(everyone_in(grouping), lane + everyone_in(rest))
  if lane.find(leaver) is none {
    only_the_leaver_goes(rest, leaver, swimmer)
    prove identical(
      everyone_in(without(grouping, leaver)),
      lane + everyone_in(without(rest, leaver)),
    )
  }
}
