import ./lanes { Drawn, DrawnLimits, all_groupings }

type Person = Int where 0 <= it <= 6
type Step = enter(Person, Drawn) | leave(Person) | set_limits(DrawnLimits)

test "whatever people do, a sheet keeps its rules" (pool: DrawnLimits, steps: List<Step>) {
  var sheet = Sheet { limits: pool.limits() }, expected = Map<Text, Swimmer>()
  for step in steps {
    was = copy sheet
    match step {
      :enter(person, drawn) => {
        sheet.enter(drawn.swimmer("{person}")) catch _ { continue }
        expected["{person}"] = drawn.swimmer("{person}")
      }
      :leave(person) => {
        sheet.leave("{person}")
        _ = expected.swap_remove("{person}")
      }
      :set_limits(drawn) => sheet.set_limits(drawn.limits()) catch _ { continue }
    }

    expect sheet.everyone().sorted_by(it => it.id) == expected.values().sorted_by(it => it.id)
    expect sheet.is_settled() and keeps_places(was, sheet) and keeps_turns(was, sheet)
  }

  for waiter in sheet.waiting {
    expect all_groupings(sheet.confirmed + [waiter], sheet.limits).is_empty()
  }
}
