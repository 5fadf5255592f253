import calls { Seen }
import server/scenarios { TestClient, checkpoint, set_peer, wait }
import ../share/swimming { Workout }
import ./board { Board }
import ./main { play }
import ./more_room
import ./people
import ./planning
import ./sign_ups { Slot }
import ./helpers/club { disables, id_of, log_pace, signed_in, swimmer_at }
import ./helpers/mailbag { mail_after, mail_so_far }
import ./helpers/sessions {
  canceling, cancels, changes_pool, clock, posted, replans, three_workouts, tuesday,
}
import ./helpers/sheets {
  di_in_second, entering, sheet_text, signed_up, takes_off, withdrawing, withdraws, workouts_text,
}

test "swimmers are mailed about just the changes that affect them" with scenarios {
  play(() => {
    coach = signed_in("admin")
    id = posted(coach, tuesday(lanes: 1))
    (ann, _, _) = (signed_up(id, "ann", 100), signed_up(id, "bo", 130), signed_up(id, "cy", 80))
    since = checkpoint()
    ann.send(withdrawing(ann, id))
    expect mail_after(30s, since).to("bo").last_body().contains("You have a place")
    expect mail_after(1m, since).letters.all(letter => letter.to == "bo")

    var moved = tuesday(lanes: 1)
    moved.plan.start = clock("06:05")
    replans(coach, id, moved)
    expect mail_after(30s, since).to("cy").last_body().contains("2027-03-02 at 6:05")

    cancellation = canceling(coach, id)
    takes_off(coach, id, "cy")
    coach.send(cancellation)
    sent = mail_after(30s, since)
    expect sent.to("cy").last_body().contains("taken you off")
    expect sent.to("bo").last_body().contains("canceled")
  })
}

test "a change of pool is mailed, but not to someone who has been disabled" with scenarios {
  play(() => {
    coach = signed_in("admin")
    id = posted(coach, tuesday())
    _ = (signed_up(id, "ann", 100), signed_up(id, "bo", 100))
    since = checkpoint()
    disables(coach, "bo")
    changes_pool(coach, id)
    body = mail_after(30s, since).to("ann").last_body()
    expect body.contains("has moved") and body.contains("The lido")
    expect mail_after(30s, since).to("bo").is_empty()
  })
}

test "a new title or length isn't a move, and only the mail about a move names the zone"
    with scenarios {
  play(() => {
    coach = signed_in("admin")
    id = posted(coach, tuesday())
    (_, since) = (signed_up(id, "ann", 90), checkpoint())
    var longer = tuesday()
    (longer.plan.title, longer.plan.minutes) = ("Long swim", 90)
    replans(coach, id, longer)
    expect mail_after(1m, since).is_empty()

    rest: Text = "The lido\n\nhttps://app.example/sessions/{id}"
    changes_pool(coach, id)
    expect mail_after(1m, since).last_body().lines().join("\n")
      == "Your session has moved.\n\nLong swim\n2027-03-02 at 19:00 (Europe/London time)\n{rest}"
    cancels(coach, id)
    sent = mail_after(1m, since).to("ann")
    expect sent.last_body().lines().join("\n")
      == "Your session is canceled.\n\nLong swim\n2027-03-02 at 19:00\n{rest}"
    expect sent.subjects() == ["Your session has moved", "Your session is canceled"]
  })
}

test "a mail that was held up doesn't offer a place in a session that's been canceled"
    with scenarios {
  play(() => {
    coach = signed_in("admin")
    id = posted(coach, tuesday(lanes: 1))
    (ann, _) = (signed_up(id, "ann", 100), signed_up(id, "bo", 130))
    since = checkpoint()
    set_peer("smtp", :down)
    ann.send(withdrawing(ann, id))
    wait(1m)
    cancels(coach, id)
    set_peer("smtp", :ok)
    wait(5m)
    expect mail_so_far(since).to("bo").subjects() == ["Your session is canceled"]
  })
}

test "someone who gets a place as the session is moved is told both" with scenarios {
  play(() => {
    coach = signed_in("admin")
    id = posted(coach, tuesday(lanes: 1))
    _ = (signed_up(id, "ann", 100), signed_up(id, "bo", 130))
    since = checkpoint()
    var moved = tuesday(lanes: 2)
    moved.plan.pool = "The lido"
    replans(coach, id, moved)
    expect mail_after(30s, since).to("bo").subjects().sorted()
      == ["You have a place", "Your session has moved"]
  })
}

test "a coach who is waiting is told of the place that they get by disabling someone"
    with scenarios {
  play(() => {
    coach = signed_in("admin")
    id = posted(coach, tuesday(lanes: 1))
    _ = signed_up(id, "ann", 100)
    log_pace(coach, 130)
    coach.send(entering(coach, id))
    since = checkpoint()
    disables(coach, "ann")
    expect mail_after(30s, since).to("admin").last_body().contains("You have a place")
  })
}

test "nobody is mailed about a place that they get by changing their own sign-up" with scenarios {
  play(() => {
    id = posted(signed_in("admin"), tuesday(lanes: 1))
    (ann, bo) = (signed_up(id, "ann", 100), signed_up(id, "bo", 100, workout: :speed))
    since = checkpoint()
    bo.send(entering(bo, id))
    expect sheet_text(ann, id) == "ann bo; " and mail_after(30s, since).to("bo").is_empty()
  })
}

// ## Second choices

test "someone who moves up is told, and so is whoever that lets in" with scenarios {
  play(() => {
    id = di_in_second(signed_in("admin"))
    _ = signed_up(id, "ed", 98)
    since = checkpoint()
    withdraws("ann", id)
    expect mail_after(1m, since).openings() == [
      "di: You have your first choice. Your workout is speed.",
      "ed: You have a place. Your workout is endurance.",
    ]
  })
}

test "someone who moves up into a disabled swimmer's place is told, and keeps it" with scenarios {
  play(() => {
    coach = signed_in("admin")
    (id, since) = (di_in_second(coach), checkpoint())
    disables(coach, "ann")
    expect workouts_text(coach, id) == "bo di (speed) | cy (endurance); "
    coach.send(Server.people.set_disabled(id_of(coach, "ann"), false))
    expect workouts_text(coach, id) == "bo di (speed) | cy (endurance); "

    ann = signed_in("ann")
    ann.send(entering(ann, id, workout: :speed))
    expect ann.send(Server.board.show(id)).standing == :waiting(1)
    expect mail_after(1m, since).openings()
      == ["di: You have your first choice. Your workout is speed."]
  })
}

test "someone who gets in is told which of their choices they have" with scenarios {
  (first, second, leaver, given): (Workout, Workout, Str, Str) =
    each((:speed, :technique, "ann", "speed"), (:technique, :endurance, "cy", "endurance"))

  play(() => {
    id = di_in_second(signed_in("admin"))
    _ = (signed_up(id, "ed", 98, workout: first, second: second), signed_up(id, "flo", 130))
    since = checkpoint()
    withdraws(leaver, id)
    expect mail_after(1m, since).openings() == ["ed: You have a place. Your workout is {given}."]
  })
}

// Ed gets endurance, Di moves up, and that leaves the lane to him.
test "someone who gets in and moves up in one step is only told that they have a place"
    with scenarios {
  play(() => {
    coach = signed_in("admin")
    id = di_in_second(coach)
    _ = signed_up(id, "ed", 98, workout: :technique, second: :endurance)
    since = checkpoint()
    var tighter = three_workouts()
    tighter.limits.gap = 9
    replans(coach, id, tighter, naming: ["ann", "cy"])
    expect workouts_text(coach, id) == "bo di (speed) | ed (technique); "
    expect mail_after(1m, since).openings() == [
      "ann: A coach has taken you off the sheet.",
      "cy: A coach has taken you off the sheet.",
      "di: You have your first choice. Your workout is speed.",
      "ed: You have a place. Your workout is technique.",
    ]
  })
}

test "nobody is mailed about a workout that they get by their own sign-up" with scenarios {
  play(() => {
    id = posted(signed_in("admin"), three_workouts())
    _ = (signed_up(id, "ann", 90, workout: :speed), signed_up(id, "bo", 96))
    cy = swimmer_at("cy", 82)
    since = checkpoint()
    for (pace, expected) in [(82, "cy*"), (94, "cy bo"), (82, "cy*")] {
      log_pace(cy, pace)
      cy.send(entering(cy, id, second: :speed))
      expect workouts_text(cy, id).contains(expected)
    }

    cy.send(entering(cy, id, workout: :speed))
    expect mail_after(1m, since).is_empty()
  })
}

test "a coach is told if their change to a session moves them up" with scenarios {
  play(() => {
    coach = signed_in("admin")
    id = posted(coach, tuesday(lanes: 1))
    _ = signed_up(id, "ann", 100)
    log_pace(coach, 100)
    coach.send(entering(coach, id, workout: :speed, second: :endurance))
    since = checkpoint()
    takes_off(coach, id, "ann")
    expect mail_after(1m, since).openings() == [
      "admin: You have your first choice. Your workout is speed.",
      "ann: A coach has taken you off the sheet.",
    ]
  })
}

test "a mail that was held up names the workout that the swimmer has by then" with scenarios {
  play(() => {
    id = di_in_second(signed_in("admin"))
    _ = signed_up(id, "ed", 98, workout: :technique, second: :endurance)
    since = checkpoint()
    set_peer("smtp", :down)
    withdraws("cy", id)
    wait(1m)
    withdraws("di", id)
    set_peer("smtp", :ok)
    wait(5m)
    expect mail_after(1m, since).openings().sorted() == [
      "ed: You have a place. Your workout is technique.",
      "ed: You have your first choice. Your workout is technique.",
    ]
  })
}

type Afterthought = withdraw | wait_again | move_down | cancel

test "a held-up mail about a first choice is dropped if it's no longer true" with scenarios {
  afterthought = Afterthought.all[each(0..4)]
  play(() => {
    coach = signed_in("admin")
    (id, di) = (di_in_second(coach), signed_in("di"))
    since = checkpoint()
    set_peer("smtp", :down)
    withdraws("ann", id)
    wait(1m)
    match afterthought {
      :withdraw => withdraws("di", id)
      :wait_again => {
        withdraws("di", id)
        di.send(entering(di, id, workout: :technique))
      }
      :move_down => di.send(entering(di, id, workout: :technique, second: :speed))
      :cancel => cancels(coach, id)
    }

    set_peer("smtp", :ok)
    wait(5m)
    expect not mail_so_far(since).to("di").subjects().has("You have your first choice")
  })
}

// ## Whatever happens while the relay is down

// They sign up in this order, for one place. The admin is the coach, who swims too.
type Who = ann | bo | admin

type Step =
  | enter(Who)
  | withdraw(Who)
  | take_off(Who)
  | disable(Who)
  | replan(lanes: Int, is_early: Bool, is_at_lido: Bool)
  | replace(Who)  // by naming them in an edit that tightens the gap
  | cancel

fn all_steps() -> List<Step> {
  var steps: List<Step> = [
    :replan(lanes: 2, is_early: false, is_at_lido: false),
    :replan(lanes: 2, is_early: true, is_at_lido: false),
    :replan(lanes: 3, is_early: false, is_at_lido: true),
    :cancel,
  ]

  for who in Who.all {
    steps.extend([:enter(who), :withdraw(who), :take_off(who), :disable(who), :replace(who)])
  }

  steps
}

data Club { id: Text, members: List<TestClient> }

fn Club.new() -> Club {
  coach = signed_in("admin")
  log_pace(coach, 100)
  id = posted(coach, tuesday(lanes: 1, per_lane: 1))
  members = Who.all.map(who => if who is :admin { copy coach } else { swimmer_at(who.name, 100) })
  for member in members { member.send(entering(member, id)) }
  Club { id, members }
}

fn Club.client(self, who: Who) -> TestClient { @members[Int(who)] }
fn Club.board(self) -> Board { @client(:admin).send(Server.board.show(@id)) }

fn Club.apply(self, step: Step) {
  coach = @client(:admin)
  match step {
    :enter(who) => @client(who).send(entering(@client(who), @id))
    :withdraw(who) => @client(who).send(withdrawing(@client(who), @id))
    :take_off(who) => takes_off(coach, @id, who.name)
    :disable(who) => disables(coach, who.name)
    :replan(lanes, is_early, is_at_lido) => {
      var details = tuesday(lanes: lanes, per_lane: 1)
      if is_early { details.plan.start = clock("06:05") }
      if is_at_lido { details.plan.pool = "The lido" }
      replans(coach, @id, details)
    }
    :replace(who) => {
      var details = coach.send(Server.planning.details_of(@id))
      details.limits.gap -= 1
      replans(coach, @id, details, naming: [who.name])
    }
    :cancel => cancels(coach, @id)
  }
}

// What a swimmer needs to know, to turn up just when there's a place for them.
type Status = absent | canceled | waiting | confirmed

fn status_of(who: Who, shown: Board) -> Status {
  is_confirmed = shown.lanes.flatten().any(entry => entry.name.lower_ascii() == who.name)
  is_waiting = shown.waiting.any(waiter => waiter.entry.name.lower_ascii() == who.name)
  if not is_confirmed and not is_waiting { return :absent }
  if shown.stage is :canceled { :canceled } else if is_confirmed { :confirmed } else { :waiting }
}

table is_true(subject: Str, status: Status) -> Bool {
  "You have a place"                    | :confirmed             => true
  "A coach has taken you off the sheet" | :absent                => true
  "Your session has moved"              | :waiting or :confirmed => true
  "Your session is canceled"            | :canceled              => true
  _                                     | _                      => false
}

// Whoever takes a step on the session's screen sees how it ends.
fn Step.watcher(self) -> Who? {
  match self {
    :enter(who) | :withdraw(who) => who
    :take_off(_) | :replan(_, _, _) | :replace(_) | :cancel => :admin
    :disable(_) => none
  }
}

// What a swimmer last saw or was told.
data Belief { status: Status, slot: Slot }

fn Belief.new(who: Who, shown: Board) -> Belief {
  Belief { status: status_of(who, shown), slot: shown.slot }
}

test "after any two steps, each mail is true, and everyone knows whether and where to swim"
    with scenarios {
  steps = [all_steps()[each(0..19)], all_steps()[each(0..19)]]
  play(() => {
    club = Club()
    var beliefs = Who.all.map(who => Belief(who, club.board()))
    since = checkpoint()
    set_peer("smtp", :down, optional: true)
    for step in steps {
      club.apply(step) catch e {
        expect e.kind is :invalid | :forbidden | :signed_out
        continue
      }

      if step.watcher() is some(who) { beliefs[Int(who)] = Belief(who, club.board()) }
    }

    set_peer("smtp", :ok, optional: true)
    wait(1m)
    for who in Who.all {
      truth = Belief(who, club.board())
      edit belief = beliefs[Int(who)]
      for subject in mail_so_far(since).to(who.name).subjects() {
        expect is_true(subject, truth.status)
        if subject.contains("moved") {
          belief.slot = truth.slot
        } else {
          belief.status = truth.status
        }
      }

      if who is not :admin and steps.has(:disable(who)) { continue }
      expect belief.status == truth.status
      if truth.status is :waiting | :confirmed { expect belief.slot == truth.slot }
    }
  })
}

// ## Second choices while the relay is down

// Ed waits for technique, else endurance, behind "ann bo (speed) | cy di* (endurance)".
const hopefuls: [Str] = ["ann", "bo", "cy", "di", "ed"]

type Shuffle = withdraw(Str) | choose(Str, Workout, Workout?) | add_lane

fn all_shuffles() -> List<Shuffle> {
  others: List<Shuffle> = [
    :choose("di", :technique, :speed),
    :choose("di", :endurance, none),
    :choose("ed", :speed, :technique),
    :add_lane,
  ]

  hopefuls.map(name => Shuffle.withdraw(name)) + others
}

fn workout_of(name: Str, shown: Board) -> Workout? {
  shown.lanes.flatten().first_where(entry => entry.name == name)?.workout
}

test "after any two steps, everyone who has a place knows which workout they have" with scenarios {
  shuffles = [all_shuffles()[each(0..9)], all_shuffles()[each(0..9)]]
  play(() => {
    coach = signed_in("admin")
    id = di_in_second(coach)
    _ = signed_up(id, "ed", 98, workout: :technique, second: :endurance)
    at_first = coach.send(Server.board.show(id))
    var known = Map.of(hopefuls, name => (Text(name), workout_of(name, at_first)))
    since = checkpoint()
    set_peer("smtp", :down, optional: true)
    for shuffle in shuffles {
      match shuffle {
        :withdraw(name) => {
          withdraws(name, id)
          known[name] = none
        }
        :choose(name, first, second) => {
          swimmer = signed_in(name)
          swimmer.send(entering(swimmer, id, workout: first, second: second)) catch e {
            expect e.message.contains("kept the place")
          }

          known[name] = workout_of(name, coach.send(Server.board.show(id)))
        }
        :add_lane => {
          shown = coach.send(Server.more_room.preview(id)) else never
          coach.send(Server.more_room.add_lane(Seen.of(shown.proposal)))
        }
      }
    }

    set_peer("smtp", :ok, optional: true)
    (sent, shown) = (mail_after(1m, since).openings(), coach.send(Server.board.show(id)))
    for name in hopefuls {
      mails = sent.filter(mail => mail.starts_with("{name}:"))
      truth = workout_of(name, shown)
      expect not mails.is_empty() or known.get(name) == some(truth)
      for mail in mails {
        expect truth is some(workout) and mail.ends_with("Your workout is {workout.name}.")
      }
    }
  })
}
