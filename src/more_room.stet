// Shows a coach who else could swim with one more lane, and adds it.
import calls { Seen }
import server/backend { Now, Staff, Tx }
import ../share/swimming { LaneCount, Limits }
import ./access
import ./board { Entry }
import ./notices
import ./sheet { Sheet }
import ./state { State }

// What a coach agrees to: the session's new limits, and the ids of those who would get in.
pub data Proposal { id: Text, limits: Limits, admitted: List<Text> }

pub data Preview { proposal: Proposal, admitted: List<Entry>, lanes: List<List<Entry>> }

// Returns none if the session can't have another lane.
export query preview(coach: Staff, now: Now, db: State, id: Text) -> Preview? {
  viewer = access.as_member(coach)
  session = access.any_session(db, viewer, id)
  if session.stage(now) is not :open { return none }
  wider = try with_another_lane(session.sheet)
  Preview {
    proposal: Proposal(id, session.sheet, wider),
    admitted: wider.admitted_since(session.sheet).map(swimmer => Entry(db, viewer, swimmer)),
    lanes: board.lanes_of(db, viewer, wider),
  }
}

export mutation add_lane(coach: Staff, edit db: State, edit tx: Tx, seen: Seen<Proposal>) {
  id = seen.value.id
  var session = access.open_session(db, access.as_member(coach), id, tx.now)
  wider = with_another_lane(session.sheet)
    else fail calls.invalid("A session can't have more than 10 lanes.")
  seen.check_unchanged(
    Proposal(id, session.sheet, wider),
    message: "The sheet has changed. Check who would get in now.",
  )
  session.sheet = wider
  notices.save_and_tell(edit db, edit tx, id, session)
}

fn with_another_lane(take sheet: Sheet) -> Sheet? {
  limits = Limits { ..sheet.limits, lanes: try LaneCount.of(sheet.limits.lanes + 1) }
  sheet.set_limits(limits) catch _ { panic("those who fit now fit in more lanes too") }
  sheet
}

fn Proposal.new(id: Str, current: Sheet, wider: Sheet) -> Proposal {
  Proposal { id, limits: wider.limits, admitted: wider.admitted_since(current).map(it => it.id) }
}
