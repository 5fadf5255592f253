import ../share/stamps { SignUpId }
import ./helpers/orders { orders_of }
import ./helpers/swimmers { Drawn, DrawnLimits, Fallback, all_groupings }

type Person = Int where 0 <= it <= 6
type Step = enter(Person, Drawn, Fallback) | leave(Person) | set_limits(DrawnLimits, List<Person>)

fn ids_of(people: [Person]) -> List<SignUpId> {
  people.map(person => SignUpId { swimmer_id: "{person}", number: 0 })
}

fn sign_up(person: Int, drawn: Drawn, fallback: Fallback) -> Swimmer {
  Swimmer("{person}", drawn.pace, drawn.swimmer("").workout, drawn.second(fallback))
}

test "whatever people do, a sheet keeps its rules" (pool: DrawnLimits, steps: List<Step>) {
  var sheet = Sheet { limits: pool.limits() }, expected = Map<Text, Swimmer>()
  for step in steps {
    was = copy sheet
    match step {
      :enter(person, drawn, fallback) => {
        sheet.enter(sign_up(person, drawn, fallback)) catch _ { continue }
        expected["{person}"] = sign_up(person, drawn, fallback)
      }
      :leave(person) => {
        sheet.leave("{person}")
        _ = expected.swap_remove("{person}")
      }
      :set_limits(drawn, named) => {
        leaving = ids_of(named)
        sheet.set_limits(drawn.limits(), leaving: leaving) catch _ { continue }
        expected.retain((id, it) => not (leaving.has(it.sign_up_id()) and was.is_confirmed(id)))
      }
    }

    sign_ups = sheet.everyone().map(it => it.in_first())
    expect sign_ups.sorted_by(it => it.id) == expected.values().sorted_by(it => it.id)
    expect sheet.is_settled() and keeps_places(was, sheet) and keeps_turns(was, sheet)
    changer: Text = if step is :enter(person, _, _) { "{person}" } else { "" }
    expect keeps_first_choices(was, sheet, changer)
  }

  for waiter in sheet.waiting {
    for workout in waiter.choices() {
      placed = Swimmer { ..waiter, workout }
      expect all_groupings(sheet.confirmed + [placed], sheet.limits).is_empty()
    }
  }

  for swimmer in sheet.confirmed {
    some(:first(workout)) = swimmer.other else continue
    moved = sheet.confirmed.map(it => if it == swimmer { Swimmer { ..it, workout } } else { it })
    expect all_groupings(moved, sheet.limits).is_empty()
  }
}

// Every way to put these swimmers down for one of their choices.
fn workouts_of(swimmers: [Swimmer]) -> List<List<Swimmer>> {
  first = swimmers.first() else return [List<Swimmer>()]
  rest = workouts_of(swimmers[1..])
  with_first = rest.map(others => [first.in_first()] + others)
  if first.other is none { return with_first }
  with_first + rest.map(others => [first.in_second()] + others)
}

// The store's checks are all that stop a later mutation from choosing who gets a vacancy.
test "after one step, the checks refuse any other choice of who has a place, in which workout, and who is next" (
  pool: DrawnLimits,
  drawn: [(Drawn, Fallback); 5],
  step: Step,
) {
  var was = Sheet { limits: pool.limits() }
  for i, (entry, fallback) in drawn { was.enter(sign_up(i, entry, fallback)) }
  var fair = copy was
  match step {
    :enter(person, entry, fallback) => fair.enter(sign_up(person, entry, fallback)) catch _ {
      return
    }
    :leave(person) => fair.leave("{person}")
    :set_limits(limits, named) => {
      fair.set_limits(limits.limits(), leaving: ids_of(named)) catch _ { return }
    }
  }

  for entries in workouts_of(fair.everyone()) {
    for order in orders_of(entries) {
      for places in 0..=order.size {
        rival = Sheet { limits: fair.limits, confirmed: order[..places], waiting: order[places..] }
        is_let_through = rival.is_settled() and keeps_places(was, rival) and keeps_turns(was, rival)
        expect is_let_through == (rival == fair)
      }
    }
  }
}
