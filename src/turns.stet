// Who should get a place, in the brief's terms. The claims in sheet.stet hold the code to this, and
// none of it is compiled.
import ../share/swimming { Limits }
import ./fewer_swimmers { some_still_fit }
import ./lanes { Swimmer, fits }

pub spec data Places { confirmed: [Swimmer], waiting: [Swimmer] }

// There's some way to fit this swimmer in with the others, in one of their choices.
pub spec fn has_room(confirmed: [Swimmer], swimmer: Swimmer, limits: Limits) -> Bool {
  fits(confirmed + [swimmer.in_first()], limits) or fits(confirmed + [swimmer.in_second()], limits)
}

// Adds a swimmer in their first choice if it can be fitted in, or else in their second.
pub spec fn admitting(confirmed: [Swimmer], swimmer: Swimmer, limits: Limits) -> [Swimmer] {
  in_first = confirmed + [swimmer.in_first()]
  if fits(in_first, limits) { in_first } else { confirmed + [swimmer.in_second()] }
}

// Goes down the queue once, from the longest-waiting. Each gets a place just if there's any way to
// fit them in with those who have one by then. The others go on waiting, in the same order.
pub spec fn served(confirmed: [Swimmer], queue: [Swimmer], limits: Limits) -> Places {
  decreases queue.size

  first = queue.first() else return Places { confirmed, waiting: [] }
  if has_room(confirmed, first, limits) {
    return served(admitting(confirmed, first, limits), queue[1..], limits)
  }

  rest = served(confirmed, queue[1..], limits)
  Places { confirmed: rest.confirmed, waiting: [first] + rest.waiting }
}

// Admitting someone never makes room for those whom they passed.
pub proof fn serves_first_who_fits(confirmed: [Swimmer], queue: [Swimmer], i: Int, limits: Limits) {
  require 0 <= i < queue.size and has_room(confirmed, queue[i], limits)
  require every earlier in 0..i { not has_room(confirmed, queue[earlier], limits) }
  claim identical(
    served(admitting(confirmed, queue[i], limits), queue.without(i), limits),
    served(confirmed, queue, limits),
  )
  decreases i

  if i == 0 {
    prove identical(queue.without(0), queue[1..])
    return
  }

  serves_first_who_fits(confirmed, queue[1..], i - 1, limits)
  prove identical(queue.without(i)[1..], queue[1..].without(i - 1))
  for_one_more_too(confirmed, queue[i].in_first(), queue[0], limits)
  for_one_more_too(confirmed, queue[i].in_second(), queue[0], limits)
}

proof fn for_one_more_too(confirmed: [Swimmer], added: Swimmer, waiter: Swimmer, limits: Limits) {
  claim if has_room(confirmed + [added], waiter, limits) { has_room(confirmed, waiter, limits) }

  (first, second) = (waiter.in_first(), waiter.in_second())
  if fits(confirmed + [added] + [first], limits) {
    some_still_fit(confirmed + [first], [added], confirmed + [added] + [first], limits)
  } else if fits(confirmed + [added] + [second], limits) {
    some_still_fit(confirmed + [second], [added], confirmed + [added] + [second], limits)
  }
}

pub proof fn serves_nobody(confirmed: [Swimmer], queue: [Swimmer], limits: Limits) {
  require every swimmer in queue { not has_room(confirmed, swimmer, limits) }
  claim identical(served(confirmed, queue, limits), Places { confirmed, waiting: queue })

  if queue.size > 0 { serves_nobody(confirmed, queue[1..], limits) }
}
