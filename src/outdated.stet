// Shows a coach the sign-ups that have outlived their trials.
import server/backend { Now, Staff }
import ../share/swimming { Pace }
import ./access
import ./state { State }

// `latest` is the pace that this swimmer's latest trial gives, or none if they have no trial left.
pub data Outdated { key id: Text, latest: Pace? }

// This isn't part of the board, so that what swimmers are sent can't depend on others' trials.
export query entries(coach: Staff, now: Now, db: State, id: Text) -> List<Outdated> {
  session = access.any_session(db, access.as_member(coach), id)
  if session.stage(now) is not :open { return [] }
  session.sheet.everyone().filter_map(swimmer => {
    latest = access.latest_trial_of(db, coach, swimmer.id)?.clocked.pace()
    if latest == some(swimmer.pace) { none } else { Outdated { id: swimmer.id, latest } }
  })
}
