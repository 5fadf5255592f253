import ./lanes { Drawn, DrawnLimits, all_groupings }

type Person = Int where 0 <= it <= 6
type Step = enter(Person, Drawn) | leave(Person) | set_limits(DrawnLimits, List<Person>)

fn ids_of(people: [Person]) -> List<Text> { people.map(person => "{person}") }

test "whatever people do, a sheet keeps its rules" (pool: DrawnLimits, steps: List<Step>) {
  var sheet = Sheet { limits: pool.limits() }, expected = Map<Text, Swimmer>()
  for step in steps {
    was = copy sheet
    match step {
      :enter(person, drawn) => {
        sheet.enter(drawn.swimmer("{person}")) catch _ { continue }
        expected["{person}"] = drawn.swimmer("{person}")
      }
      :leave(person) => {
        sheet.leave("{person}")
        _ = expected.swap_remove("{person}")
      }
      :set_limits(drawn, named) => {
        leaving = ids_of(named)
        sheet.set_limits(drawn.limits(), leaving: leaving) catch _ { continue }
        expected.retain((id, _) => not (leaving.has(id) and was.is_confirmed(id)))
      }
    }

    expect sheet.everyone().sorted_by(it => it.id) == expected.values().sorted_by(it => it.id)
    expect sheet.is_settled() and keeps_places(was, sheet) and keeps_turns(was, sheet)
  }

  for waiter in sheet.waiting {
    expect all_groupings(sheet.confirmed + [waiter], sheet.limits).is_empty()
  }
}

// Every way to put these swimmers in order.
fn orders_of(swimmers: [Swimmer]) -> List<List<Swimmer>> {
  first = swimmers.first() else return [List<Swimmer>()]
  orders_of(swimmers[1..])
    .flat_map(order => List.filled_by(swimmers.size, at => order[..at] + [first] + order[at..]))
}

// The store's checks are all that stop a later mutation from choosing who gets a vacancy.
test "after one step, the checks refuse any other choice of who has a place and who is next" (
  pool: DrawnLimits,
  drawn: [Drawn; 5],
  step: Step,
) {
  var was = Sheet { limits: pool.limits() }
  for i, entry in drawn { was.enter(entry.swimmer("{i}")) }
  var fair = copy was
  match step {
    :enter(person, entry) => fair.enter(entry.swimmer("{person}")) catch _ { return }
    :leave(person) => fair.leave("{person}")
    :set_limits(limits, named) => {
      fair.set_limits(limits.limits(), leaving: ids_of(named)) catch _ { return }
    }
  }

  for order in orders_of(fair.everyone()) {
    for places in 0..=order.size {
      rival = Sheet { limits: fair.limits, confirmed: order[..places], waiting: order[places..] }
      if keeps_places(was, rival) and keeps_turns(was, rival) and rival.is_settled() {
        expect rival.waiting == fair.waiting
      }
    }
  }
}
