// Shows a coach who else could swim with one more lane, and adds it.
import calls { Seen }
import server/backend { Now, Staff, Tx, User }
import ../share/swimming { LaneCount, Limits }
import ./access
import ./board { Entry }
import ./notices
import ./sheet { Sheet }
import ./state { State }

// What a coach agrees to: the session's new limits, and the ids of those who would get in.
pub data Proposal { id: Text, limits: Limits, admitted: List<Text> }

pub data Preview { proposal: Proposal, admitted: List<Entry>, lanes: List<List<Entry>> }

// Returns none if the session can't have another lane.
export query preview(coach: Staff, now: Now, db: State, id: Text) -> Preview? {
  claim if db.sessions.row(id) is some(saved) {
    succeeds
      and (result is none) == (saved.stage(now) is not :open or saved.sheet.limits.lanes == 10)
  }

  claim if succeeds and result is some(shown) {
    shown.admitted.map(entry => entry.id) == shown.proposal.admitted
  }

  viewer = access.as_member(coach)
  session = access.any_session(db, viewer, id)
  if session.stage(now) is not :open { return none }
  wider = try with_another_lane(session.sheet)
  Preview {
    proposal: Proposal(id, session.sheet, wider),
    admitted: wider.admitted_since(session.sheet).map(swimmer => Entry(db, viewer, swimmer)),
    lanes: board.lanes_of(db, viewer, wider),
  }
}

export mutation add_lane(coach: Staff, edit db: State, edit tx: Tx, seen: Seen<Proposal>) {
  // Whatever has happened since the preview, it adds one lane and admits just those who were shown.
  claim if succeeds {
    (old db).sessions.row(seen.value.id) is some(was)
      and db.sessions.row(seen.value.id) is some(now)
      and is_one_lane_wider(seen.value.limits, was.sheet.limits)
      and now.sheet.follows_limits(was.sheet, seen.value.limits, [])
      and seen.value.admitted == newly_placed(was.sheet, now.sheet)
  }

  claim db.sessions.differs_only_at((old db).sessions, seen.value.id)

  id = seen.value.id
  var session = access.open_session(db, access.as_member(coach), id, tx.now)
  wider = with_another_lane(session.sheet)
    else fail calls.invalid("A session can't have more than 10 lanes.")
  seen.check_unchanged(
    Proposal(id, session.sheet, wider),
    message: "The sheet has changed. Check who would get in now.",
  )
  session.sheet = wider
  notices.save_and_tell(edit db, edit tx, id, session)
}

fn with_another_lane(take sheet: Sheet) -> Sheet? {
  limits = Limits { ..sheet.limits, lanes: try LaneCount.of(sheet.limits.lanes + 1) }
  sheet.set_limits(limits) catch _ { panic("those who fit now fit in more lanes too") }
  sheet
}

fn Proposal.new(id: Str, current: Sheet, wider: Sheet) -> Proposal {
  Proposal { id, limits: wider.limits, admitted: wider.admitted_since(current).map(it => it.id) }
}

spec fn is_one_lane_wider(wider: Limits, limits: Limits) -> Bool {
  wider.lanes == limits.lanes + 1 and wider.per_lane == limits.per_lane and wider.gap == limits.gap
}

spec fn newly_placed(was: Sheet, now: Sheet) -> [Text] {
  now.confirmed.filter(swimmer => not was.confirmed.any(it => it.id == swimmer.id)).map(it => it.id)
}

// Nothing calls this. It proves that adding the lane straight after a preview gives the very lanes
// that were shown, and isn't refused as out of date.
pub fn preview_comes_true(
  coach: Staff,
  user: User,
  now: Now,
  edit db: State,
  edit tx: Tx,
  id: Text,
) -> Bool {
  claim if succeeds { result }
  claim calls.Seen.check_unchanged never failed

  if user.id != coach.id { return true }  // Each reply marks its own reader's entry.
  shown = preview(coach, now, db, id) else return true
  add_lane(coach, edit db, edit tx, Seen.of(shown.proposal))
  board.show(user, now, db, id).lanes == shown.lanes
}
