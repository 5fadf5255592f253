// Who should get a place, in the brief's terms. The claims in sheet.stet hold the code to this, and
// none of it is compiled.
import ../share/swimming { Limits }
import ./fewer_swimmers { some_still_fit }
import ./lanes { Swimmer, fits }

pub spec data Places { confirmed: [Swimmer], waiting: [Swimmer] }

// Goes down the queue once, from the longest-waiting. Each gets a place just if there's any way to
// fit them in with those who have one by then. The others go on waiting, in the same order.
pub spec fn served(confirmed: [Swimmer], queue: [Swimmer], limits: Limits) -> Places {
  decreases queue.size

  first = queue.first() else return Places { confirmed, waiting: [] }
  if fits(confirmed + [first], limits) { return served(confirmed + [first], queue[1..], limits) }
  rest = served(confirmed, queue[1..], limits)
  Places { confirmed: rest.confirmed, waiting: [first] + rest.waiting }
}

// Admitting someone never makes room for those whom they passed.
pub proof fn serves_first_who_fits(confirmed: [Swimmer], queue: [Swimmer], i: Int, limits: Limits) {
  require 0 <= i < queue.size and fits(confirmed + [queue[i]], limits)
  require every earlier in 0..i { not fits(confirmed + [queue[earlier]], limits) }
  claim identical(
    served(confirmed + [queue[i]], queue.without(i), limits),
    served(confirmed, queue, limits),
  )
  decreases i

  if i == 0 {
    prove identical(queue.without(0), queue[1..])
    return
  }

  serves_first_who_fits(confirmed, queue[1..], i - 1, limits)
  prove identical(queue.without(i)[1..], queue[1..].without(i - 1))
  if fits(confirmed + [queue[i]] + [queue[0]], limits) {
    some_still_fit(confirmed + [queue[0]], [queue[i]], confirmed + [queue[i]] + [queue[0]], limits)
  }
}

pub proof fn serves_nobody(confirmed: [Swimmer], queue: [Swimmer], limits: Limits) {
  require every swimmer in queue { not fits(confirmed + [swimmer], limits) }
  claim identical(served(confirmed, queue, limits), Places { confirmed, waiting: queue })

  if queue.size > 0 { serves_nobody(confirmed, queue[1..], limits) }
}
