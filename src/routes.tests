// These compare the server with a plain model of one session, which finds room by trying every
// grouping and shares no code with sheet.stet.
import calls { Edit, Seen }
import tasks
import server/scenarios { TestClient, kill, start, wait }
import ../share/entries { Entry }
import ../share/stamps { Stamp }
import ../share/swimming { Limits, Workout }
import ./board { Board }
import ./lanes { Swimmer }
import ./main { play }
import ./more_room
import ./new_pace
import ./planning { Details }
import ./sign_ups
import ./helpers/club { invited, log_pace, signed_in }
import ./helpers/orders { Lag, orders_of }
import ./helpers/sessions { posted, three_workouts }
import ./helpers/sheets { sign_up_on, stamp_on }
import ./helpers/swimmers { Drawn, DrawnLimits, Fallback, all_groupings }

with scenarios

type Who = ann | bo | cy | di | ed

type Step =
  | enter(Who, Workout, Workout?)    // which is a change if the screen showed a sign-up
  | sign_up(Who, Workout, Workout?)  // on a screen that showed none
  | withdraw(Who)
  | take_off(Who)
  | log(Who, Int)
  | use_new_pace(Who)
  | set_limits(Limits, List<Who>)
  | add_lane

// A swimmer's id here is their name. `workout` is the one that they have, or their first choice.
data SignUp { id: Text, pace: Int, first: Workout, second: Workout?, workout: Workout }

// The sign-up in its first choice, and then in any second.
fn SignUp.options(self) -> List<SignUp> {
  in_first = SignUp { ..self, workout: @first }
  if @second is some(workout) { [in_first, SignUp { ..self, workout }] } else { [in_first] }
}

data Model {
  limits: Limits,
  paces: List<Int> = [90, 95, 100, 105, 110],
  confirmed: List<SignUp> = [],
  waiting: List<SignUp> = [],
  times_joined: List<Int> = [0, 0, 0, 0, 0],
  times_saved: List<Int> = [0, 0, 0, 0, 0],  // by joining or changing
}

fn Model.lists(self, who: Who) -> Bool { (@confirmed + @waiting).any(it => it.id == who.name) }

fn Model.has_joined_since(self, shown: Model, who: Who) -> Bool {
  @lists(who) and @times_joined[Int(who)] != shown.times_joined[Int(who)]
}

fn Model.has_saved_since(self, shown: Model, who: Who) -> Bool {
  @lists(who) and @times_saved[Int(who)] != shown.times_saved[Int(who)]
}

fn Model.would_fit(self, confirmed: [SignUp]) -> Bool {
  swimmers = confirmed.map(it => Swimmer { id: it.id, pace: it.pace, workout: it.workout })
  all_groupings(swimmers, @limits).size > 0
}

fn Model.with_change(self, changed: SignUp) -> List<SignUp> {
  @confirmed.map(it => if it.id == changed.id { changed } else { it })
}

fn Model.serve(edit self) {
  for waiter in replace(edit @waiting, []) {
    match waiter.options().first_where(it => @would_fit(@confirmed + [it])) {
      some(placed) => @confirmed.push(placed)
      none => @waiting.push(waiter)
    }
  }
}

fn Model.apply(edit self, step: Step) -> Bool { @apply_late(step, copy self) }

// `shown` is the session when the button was pressed. Returns false if the step should be refused,
// or if a new pace should update nothing.
fn Model.apply_late(edit self, step: Step, shown: Model) -> Bool {
  var next = copy self
  match step {
    :enter(who, _, _) if @lists(who) != shown.lists(who) or @has_saved_since(shown, who) =>
      return false
    :sign_up(who, _, _) if @lists(who) => return false
    :enter(who, first, second) | :sign_up(who, first, second) => {
      entry = SignUp { id: who.name, pace: @paces[Int(who)], first, second, workout: first }
      if @confirmed.any(it => it.id == who.name) {
        given = entry.options().first_where(it => @would_fit(@with_change(it))) else return false
        next.confirmed = @with_change(given)
      } else if @waiting.find_where(it => it.id == who.name) is some(turn) {
        next.waiting[turn] = entry
      } else {
        next.waiting.push(entry)
        next.times_joined[Int(who)] += 1
      }

      next.times_saved[Int(who)] += 1
    }
    :withdraw(who) if @has_saved_since(shown, who) => return false
    :take_off(who) if @has_joined_since(shown, who) => return false
    :withdraw(who) | :take_off(who) => {
      next.confirmed.retain(it => it.id != who.name)
      next.waiting.retain(it => it.id != who.name)
    }
    :log(who, pace) => next.paces[Int(who)] = pace
    :use_new_pace(who) => {
      mine = (@confirmed + @waiting).first_where(it => it.id == who.name) else return false
      if mine.pace == @paces[Int(who)] or @has_joined_since(shown, who) { return false }
      return @apply(:enter(who, mine.first, mine.second))
    }
    :set_limits(limits, named) => {
      is_no_tighter = limits.lanes >= @limits.lanes
        and limits.per_lane >= @limits.per_lane
        and limits.gap >= @limits.gap
      if is_no_tighter and named.size > 0 { return false }
      for who in named.filter(it => not @has_joined_since(shown, it)) {
        next.confirmed.retain(it => it.id != who.name)
      }

      next.limits = limits
    }
    :add_lane => {
      if @limits.lanes == 10 { return false }
      next.limits.lanes += 1
    }
  }

  if not next.would_fit(next.confirmed) { return false }
  self = next
  loop {
    @serve()
    hopes = @confirmed.filter(it => it.workout != it.first).map(it => it.options()[0])
    mover = hopes.first_where(it => @would_fit(@with_change(it))) else return true
    @confirmed = @with_change(mover)
  }
}

// What a session's screen has to show, leaving out which lane each swimmer is in.
data Outcome { limits: Limits, confirmed: List<SignUp>, waiting: List<SignUp> }

fn Model.outcome(self) -> Outcome {
  Outcome { limits: @limits, confirmed: @confirmed.sorted_by(it => it.id), waiting: @waiting }
}

// `members` has each swimmer's client and the id of their account.
data Club { coach: TestClient, members: List<(TestClient, Text)> }

fn Club.new() -> Club {
  members = Who.all.map(who => invited(who.name))
  for i, (member, _) in members { log_pace(member, 90 + 5 * i) }
  Club { coach: signed_in("admin"), members }
}

fn Club.board(self, id: Str) -> Board { @coach.send(Server.board.show(id)) }

fn Club.outcome(self, id: Str) -> Outcome {
  shown = @board(id)
  Outcome {
    limits: shown.limits,
    confirmed: shown.lanes.flatten().map(entry => named(entry)).sorted_by(it => it.id),
    waiting: shown.waiting.map(waiter => named(waiter.entry)),
  }
}

// This doesn't use the entry's own helpers, so that the model shares no slip with them.
fn named(entry: Entry) -> SignUp {
  (first, second): (Workout, Workout?) = match entry.other {
    none => (entry.workout, none)
    some(:second(other)) => (entry.workout, other)
    some(:first(other)) => (other, entry.workout)
  }

  SignUp { id: entry.name, pace: entry.pace, first, second, workout: entry.workout }
}

fn Club.post(self, limits: Limits) -> Text {
  posted(@coach, Details { ..three_workouts(), limits })
}

fn Club.apply(self, shown: Board, step: Step) -> Bool {
  id = shown.slot.id
  match step {
    :enter(who, first, second) | :sign_up(who, first, second) => {
      (member, member_id) = @members[Int(who)]
      stamp = if step is :enter(_, _, _) { stamp_on(shown, member_id) } else { none }
      member.send(Server.sign_ups.enter(Seen.of(shown.slot), stamp, first, second: second))
    }
    :withdraw(who) => {
      (member, member_id) = @members[Int(who)]
      member.send(Server.sign_ups.withdraw(id, stamp_on(shown, member_id) else Stamp {}))
    }
    :take_off(who) =>
      @coach.send(Server.planning.take_off(id, sign_up_on(shown, @members[Int(who)].1)))
    :log(who, pace) => log_pace(@members[Int(who)].0, pace)
    :use_new_pace(who) => {
      (member, member_id) = @members[Int(who)]
      listed = Map.of([id], it => (it, sign_up_on(shown, member_id)))
      return member.send(Server.new_pace.use_for_all(listed)).updated.has(id)
    }
    :set_limits(limits, named) => {
      was = @coach.send(Server.planning.details_of(id))
      change = Edit.of(was, Details { ..was, limits })
      leaving = named.map(who => sign_up_on(shown, @members[Int(who)].1))
      _ = @coach.send(Server.planning.update(id, change, leaving: leaving))
    }
    :add_lane => {
      preview = @coach.send(Server.more_room.preview(id)) else return false
      @coach.send(Server.more_room.add_lane(Seen.of(preview.proposal)))
      expect @coach.send(Server.board.show(id)).lanes == preview.lanes
    }
  }

  true
}

// Any failure but a plain refusal fails the test.
fn Club.is_accepted(self, shown: Board, step: Step) -> Bool {
  @apply(shown, step) catch e {
    expect e.kind is :invalid
    false
  }
}

// Each swimmer is offered just what they would get by choosing it.
fn Club.check_choices(self, id: Str, who: Who, model: Model) {
  choices = @members[Int(who)].0.send(Server.board.show(id)).choices
  expect Set.of(choices.map(it => (it.first, it.second))).size == 9
  for choice in choices {
    var after = copy model
    is_accepted = after.apply(:enter(who, choice.first, choice.second))
    standing = choice.outcome?.standing
    match (is_accepted, after.waiting.find_where(it => it.id == who.name)) {
      (false, _) => expect choice.outcome is none
      (true, some(turn)) => expect standing == some(:waiting(turn + 1))
      (true, none) => {
        expect standing is some(:in_lane(_))
        expect choice.outcome?.workout
          == after.confirmed.first_where(it => it.id == who.name)?.workout
      }
    }
  }
}

type Action =
  | enter(Who, Drawn, Fallback)
  | change_pace(Who, Drawn)
  | withdraw(Who)
  | take_off(Who)
  | set_limits(DrawnLimits)
  | make_room(DrawnLimits, List<Who>)
  | add_lane
  | crash
  | lose_signal  // Until it's regained, every press is made on the screen as it was then.
  | regain_signal

type Actions = List<Action> where it.size <= 24

fn steps_of(action: Action) -> List<Step> {
  match action {
    :enter(who, drawn, fallback) => [
      :log(who, drawn.pace),
      :enter(who, drawn.swimmer("").workout, drawn.second(fallback)),
    ]
    :change_pace(who, drawn) => [:log(who, drawn.pace), :use_new_pace(who)]
    :withdraw(who) => [:withdraw(who)]
    :take_off(who) => [:take_off(who)]
    :set_limits(drawn) => [:set_limits(drawn.limits(), [])]
    :make_room(drawn, named) => [:set_limits(drawn.limits(), named)]
    :add_lane => [:add_lane]
    :crash | :lose_signal | :regain_signal => []
  }
}

test "the server agrees with a plain model of a session" (
  pool: DrawnLimits,
  wishes: [(Bool, Fallback); 5],
  actions: Actions,
) {
  play(() => {
    club = Club()
    var model = Model { limits: pool.limits() }
    id = club.post(pool.limits())
    var stale: (Board, Model)? = none

    // Everyone signs up first, so that most runs have a waiting list.
    opening = Who.all.map(who => {
      (is_sprinter, fallback) = wishes[Int(who)]
      Action.enter(who, Drawn { pace: 90 + 5 * Int(who), is_sprinter }, fallback)
    })

    for action in opening + actions {
      if action is :crash {
        kill()
        start([])
      }

      if action is :lose_signal { stale = (club.board(id), model) }
      if action is :regain_signal { stale = none }
      for step in steps_of(action) {
        if step is :enter(who, _, _) { club.check_choices(id, who, model) }
        (screen, shown) = stale else (club.board(id), model)
        expect club.is_accepted(screen, step) == model.apply_late(step, shown)
      }

      expect club.outcome(id) == model.outcome()
    }
  })
}

// ## Races

// `before` is done one step at a time, and `rivals` together. Ann's pace is 90, Bo's 95 and so on.
data Race { limits: Limits, before: List<Step>, rivals: List<Step> }

const one_by_two = Limits { lanes: 1, per_lane: 2, gap: 10 }

fn joining(who: Who) -> Step { :sign_up(who, :endurance, none) }

fn races() -> List<Race> {
  [
    // Four go for the last place.
    Race {
      limits: one_by_two,
      before: [joining(:cy)],
      rivals: [joining(:ann), joining(:bo), joining(:di), joining(:ed)],
    },
    // Two each fit beside Cy, but not beside each other, and Cy may have left.
    Race {
      limits: Limits { ..one_by_two, per_lane: 3 },
      before: [joining(:cy)],
      rivals: [joining(:ann), joining(:ed), :withdraw(:cy)],
    },
    // Two places are freed as two more sign up, behind one who was waiting.
    Race {
      limits: one_by_two,
      before: [joining(:ann), joining(:bo), joining(:ed)],
      rivals: [:withdraw(:ann), :take_off(:bo), joining(:cy), joining(:di)],
    },
    // The coach, a newcomer and a swimmer who changes workout all want the spare lane.
    Race {
      limits: Limits { ..one_by_two, lanes: 2 },
      before: [joining(:ann), joining(:bo)],
      rivals: [:set_limits(one_by_two, []), joining(:ed), :enter(:bo, :speed, none)],
    },
    // The coach gives up Cy and Di's lane, as Di withdraws and signs up again, with Ed waiting.
    Race {
      limits: Limits { ..one_by_two, lanes: 2 },
      before: Who.all.map(who => joining(who)),
      rivals: [:set_limits(one_by_two, [:cy, :di]), :withdraw(:di), joining(:di), :withdraw(:ann)],
    },
    // Di could move up into Ann's place, as Ed and Cy ask for speed too and the coach widens the
    // gap.
    Race {
      limits: Limits { ..one_by_two, lanes: 2 },
      before: [
        :enter(:ann, :speed, none), :enter(:bo, :speed, none), joining(:cy),
        :enter(:di, :speed, :endurance),
      ],
      rivals: [
        :withdraw(:ann),
        :enter(:ed, :speed, :endurance),
        :enter(:cy, :speed, :endurance),
        :set_limits(Limits { lanes: 2, per_lane: 2, gap: 15 }, []),
      ],
    },
    // Ann's new pace and Di can't both join Cy, and Ann withdraws and signs up on other devices.
    Race {
      limits: Limits { ..one_by_two, per_lane: 3 },
      before: [:log(:ann, 100), joining(:ann), joining(:cy), :log(:ann, 90)],
      rivals: [
        :use_new_pace(:ann), joining(:di), :withdraw(:ann), :sign_up(:ann, :speed, :endurance),
      ],
    },
  ]
}

// Which of the rivals were accepted, and the sheet that they left.
data Ending { accepted: List<Bool>, outcome: Outcome }

fn Race.ending_in(self, order: [Int]) -> Ending {
  var model = Model { limits: @limits }, accepted = List.filled(order.size, false)
  for step in @before { _ = model.apply(step) }
  shown = copy model
  for i in order { accepted[i] = model.apply_late(@rivals[i], shown) }
  Ending { accepted, outcome: model.outcome() }
}

// Returns the screen on which all the rivals are pressed.
fn Club.set_up(self, race: Race) -> Board {
  id = @post(race.limits)
  for step in race.before { expect @is_accepted(@board(id), step) }
  @board(id)
}

// Every order in which the rivals could arrive, as their positions.
fn Race.orders(self) -> List<List<Int>> { orders_of(List.filled_by(@rivals.size, i => i)) }

fn Race.endings(self) -> List<Ending> { @orders().map(order => @ending_in(order)) }

// Starts the rivals together, each after its own lag.
fn Club.run(self, shown: Board, rivals: [Step], lags: [Int]) -> Ending {
  accepted = tasks.map_index(rivals.size, i => {
    wait(1ms * lags[i])
    @is_accepted(shown, rivals[i])
  })

  Ending { accepted, outcome: @outcome(shown.slot.id) }
}

test "each race is run in every order, and ends as the model does in that order" {
  race = races()[each(0..7)]
  play(() => {
    club = Club()
    for order in race.orders() {
      lags = List.filled_by(order.size, rival => 100 * (order.find(rival) else never))
      expect club.run(club.set_up(race), race.rivals, lags) == race.ending_in(order)
    }
  })
}

test "a close race ends as if its steps were taken one at a time" (lags: [Lag; 4]) {
  play(() => {
    club = Club()
    for race in races() {
      shown = club.set_up(race)
      ending = simulate(only: [], () => club.run(shown, race.rivals, lags.map(lag => Int(lag))))
      expect race.endings().has(ending)
    }
  })
}
