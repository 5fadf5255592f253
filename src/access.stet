// Who may see the club's sessions and trials. An export that takes `Staff` is only for coaches and
// admins, and people.stet says what they may do to an account.
import calls
import server/backend { Staff, User }
import server/private_rows
import ../share/swimming { Trial, TrialTime }
import ./roles { Role }
import ./session { Session }
import ./state { State }

// Someone who has been let in to the club. Only this module can make one.
pub check Member { pub readonly id: Text, pub readonly is_coach: Bool }

pub fn member(user: User) -> Member {
  claim succeeds == (user.role >= Role.swimmer.rank())
  claim if succeeds {
    result.id == user.id and result.is_coach == (user.role >= Role.coach.rank())
  }

  if user.role < Role.swimmer.rank() { fail calls.forbidden("A coach hasn't let you in yet.") }
  Member { id: user.id, is_coach: user.role >= Role.coach.rank() }
}

pub fn as_member(coach: Staff) -> Member { Member { id: coach.id, is_coach: true } }

// ## Sessions

pub fn any_session(db: State, _viewer: Member, id: Str) -> Session {
  db.sessions.get(id) else fail calls.not_found("There's no such session.")
}

// Returns a session that may still be changed.
pub fn open_session(db: State, viewer: Member, id: Str, now: Moment) -> Session {
  found = any_session(db, viewer, id)
  match found.stage(now) {
    :open => found
    :started => fail calls.invalid("This session has started, so its sheet is closed.")
    :canceled => fail calls.invalid("This session has been canceled.")
  }
}

// ## Trials

// A member's own trials and their ids, the latest first.
pub fn own_trials(db: State, viewer: Member) -> List<(Text, Trial)> {
  claim before private_rows.read_as(owner) { owner == viewer.id }

  read_trials(db, private_rows.read_as(viewer.id))
}

pub fn own_latest_trial(db: State, viewer: Member) -> Trial? {
  claim if result is some(trial) {
    is_latest_trial(db, viewer.id, trial)
  } else {
    every id: Text { saved_trial(db, viewer.id, id) is none }
  }

  own_trials(db, viewer).first().map(((_, trial)) => trial)
}

// A coach may see anyone's latest trial, but not their history.
pub fn latest_trial_of(db: State, _coach: Staff, swimmer_id: Str) -> Trial? {
  claim if result is some(trial) {
    is_latest_trial(db, swimmer_id, trial)
  } else {
    every id: Text { saved_trial(db, swimmer_id, id) is none }
  }

  read_trials(db, private_rows.read_as(swimmer_id)).first().map(((_, trial)) => trial)
}

// Of two on one day, the one that was logged last comes first.
fn read_trials(db: State, reader: private_rows.Reader) -> List<(Text, Trial)> {
  claim every entry in result { saved_trial(db, reader.owner, entry.0) == some(entry.1) }
  claim every id: Text {
    if saved_trial(db, reader.owner, id) is some(trial) { result.has((id, trial)) }
  }

  claim every entry in result { entry.1.swum_on <= result[0].1.swum_on }

  var found = List<(Text, Trial)>()
  for row in db.trials.all().under(reader.owner) {
    invariant every entry in found { saved_trial(db, reader.owner, entry.0) == some(entry.1) }
    invariant every id: Text {
      if saved_trial(db, reader.owner, id) is some(trial) {
        _rest.rows_left().has((reader.owner, id)) or found.has((id, trial))
      }
    }

    stored = row.value()
    saved = stored.read(reader) else continue
    trial = Trial { swum_on: saved.swum_on, clocked: TrialTime { seconds: saved.seconds } }
    found.push((row.key().1, trial))
  }

  found.sorted_by(((_, trial)) => trial.swum_on).reversed()
}

// The swimmer has logged this trial, and none that was swum on a later day.
pub spec fn is_latest_trial(db: State, swimmer_id: Str, trial: Trial) -> Bool {
  (any id: Text { saved_trial(db, swimmer_id, id) == some(trial) }) and every id: Text {
    if saved_trial(db, swimmer_id, id) is some(other) { other.swum_on <= trial.swum_on }
  }
}

pub spec fn saved_trial(db: State, swimmer_id: Str, id: Str) -> Trial? {
  stored = try db.trials.row((swimmer_id, id))
  saved = try stored.read(private_rows.read_as(swimmer_id))
  Trial { swum_on: saved.swum_on, clocked: TrialTime { seconds: saved.seconds } }
}
