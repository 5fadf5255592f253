// Shows a coach who else could swim with one more lane, and who would move up, and adds it.
import calls { Seen }
import server/backend { Now, Staff, Tx, User }
import ../share/entries { Entry }
import ../share/swimming { LaneCount, Limits, Workout }
import ./access
import ./board
import ./lanes { Swimmer }
import ./saving { save_session }
import ./sheet { Sheet }
import ./state { State }

// A swimmer's id, and the workout that they would have.
pub data Assignment { id: Text, workout: Workout }

// What a coach agrees to: the session's new limits, who would get in, and who would move up.
pub data Proposal {
  id: Text,
  limits: Limits,
  admitted: List<Assignment>,
  moved_up: List<Assignment>,
}

pub data Preview {
  proposal: Proposal,
  admitted: List<Entry>,
  moved_up: List<Entry>,
  lanes: List<List<Entry>>,
}

// Returns none if the session can't have another lane.
export query preview(coach: Staff, now: Now, db: State, id: Text) -> Preview? {
  claim if db.sessions.row(id) is some(saved) {
    succeeds
      and (result is none) == (saved.stage(now) is not :open or saved.sheet.limits.lanes == 10)
  }

  claim if succeeds and result is some(shown) {
    shown.admitted.map(it => Assignment { id: it.id, workout: it.workout })
        == shown.proposal.admitted
      and shown.moved_up.map(it => Assignment { id: it.id, workout: it.workout })
        == shown.proposal.moved_up
  }

  viewer = access.as_member(coach)
  session = access.any_session(db, viewer, id)
  if session.stage(now) is not :open { return none }
  wider = try with_another_lane(session.sheet)
  Preview {
    proposal: Proposal(id, session.sheet, wider),
    admitted: wider.admitted_since(session.sheet)
      .map(swimmer => board.entry_for(db, viewer, swimmer)),
    moved_up: wider.moved_up_since(session.sheet)
      .map(swimmer => board.entry_for(db, viewer, swimmer)),
    lanes: board.lanes_of(db, viewer, wider),
  }
}

export mutation add_lane(coach: Staff, edit db: State, edit tx: Tx, seen: Seen<Proposal>) {
  // Whatever has happened since the preview, it adds one lane, and admits and moves up just those
  // who were shown, in the workouts that were shown.
  claim if succeeds {
    (old db).sessions.row(seen.value.id) is some(was)
      and db.sessions.row(seen.value.id) is some(now)
      and is_one_lane_wider(seen.value.limits, was.sheet.limits)
      and now.sheet.follows_limits(was.sheet, seen.value.limits, [])
      and seen.value.admitted == newly_placed(was.sheet, now.sheet)
      and seen.value.moved_up == newly_moved(was.sheet, now.sheet)
  }

  claim db.sessions.differs_only_at((old db).sessions, seen.value.id)

  id = seen.value.id
  var session = access.open_session(db, access.as_member(coach), id, tx.now)
  wider = with_another_lane(session.sheet)
    else fail calls.invalid("A session can't have more than 10 lanes.")
  seen.check_unchanged(
    Proposal(id, session.sheet, wider),
    message: "The sheet has changed. Check who would get in or move up now.",
  )
  session.sheet = wider
  save_session(edit db, edit tx, id, session)
}

fn with_another_lane(take sheet: Sheet) -> Sheet? {
  limits = Limits { ..sheet.limits, lanes: try LaneCount.of(sheet.limits.lanes + 1) }
  sheet.set_limits(limits) catch _ { panic("those who fit now fit in more lanes too") }
  sheet
}

fn Proposal.new(id: Str, current: Sheet, wider: Sheet) -> Proposal {
  Proposal {
    id,
    limits: wider.limits,
    admitted: wider.admitted_since(current).map(it => Assignment(it)),
    moved_up: wider.moved_up_since(current).map(it => Assignment(it)),
  }
}

fn Assignment.new(swimmer: Swimmer) -> Assignment {
  Assignment { id: swimmer.id, workout: swimmer.workout }
}

spec fn is_one_lane_wider(wider: Limits, limits: Limits) -> Bool {
  wider.lanes == limits.lanes + 1 and wider.per_lane == limits.per_lane and wider.gap == limits.gap
}

spec fn newly_placed(was: Sheet, now: Sheet) -> [Assignment] {
  now.confirmed
    .filter(swimmer => not was.confirmed.any(it => it.id == swimmer.id))
    .map(it => Assignment { id: it.id, workout: it.workout })
}

spec fn newly_moved(was: Sheet, now: Sheet) -> [Assignment] {
  now.confirmed
    .filter(
      swimmer => not swimmer.is_in_second()
        and was.confirmed.any(it => it.id == swimmer.id and it.is_in_second())
    )
    .map(it => Assignment { id: it.id, workout: it.workout })
}

// Nothing calls this. It proves that adding the lane straight after a preview gives the very lanes
// that were shown, and isn't refused as out of date.
pub fn preview_comes_true(
  coach: Staff,
  user: User,
  now: Now,
  edit db: State,
  edit tx: Tx,
  id: Text,
) -> Bool {
  claim if succeeds { result }
  claim calls.Seen.check_unchanged never failed

  if user.id != coach.id { return true }  // Each reply marks its own reader's entry.
  shown = preview(coach, now, db, id) else return true
  add_lane(coach, edit db, edit tx, Seen.of(shown.proposal))
  board.show(user, now, db, id).lanes == shown.lanes
}
