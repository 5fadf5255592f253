// Shows a coach the sign-ups that have outlived their trials.
import server/backend { Now, Staff }
import ../share/swimming { Pace, Trial }
import ./access
import ./state { State }

// `latest` is the pace that this swimmer's latest trial gives, or none if they have no trial left.
pub data Outdated { key id: Text, latest: Pace? }

// This isn't part of the board, so that what swimmers are sent can't depend on others' trials.
export query entries(coach: Staff, now: Now, db: State, id: Text) -> List<Outdated> {
  claim if db.sessions.row(id) is some(saved) {
    succeeds
      and (every mark in result {
        saved.stage(now) is :open
          and is_latest_pace(db, mark.id, mark.latest)
          and any swimmer in saved.sheet.entries() {
            swimmer.id == mark.id and mark.latest != some(swimmer.pace)
          }
      })
      and every swimmer in saved.sheet.entries() {
        saved.stage(now) is not :open
          or is_latest_pace(db, swimmer.id, swimmer.pace)
          or any mark in result { mark.id == swimmer.id }
      }
  }

  session = access.any_session(db, access.as_member(coach), id)
  if session.stage(now) is not :open { return [] }
  session.sheet.everyone().filter_map(swimmer => {
    latest = latest_pace(db, coach, swimmer.id)
    if latest == some(swimmer.pace) { none } else { Outdated { id: swimmer.id, latest } }
  })
}

fn latest_pace(db: State, coach: Staff, swimmer_id: Str) -> Pace? {
  claim is_latest_pace(db, swimmer_id, result)

  access.latest_trial_of(db, coach, swimmer_id)?.clocked.pace()
}

spec fn is_latest_pace(db: State, swimmer_id: Str, latest: Pace?) -> Bool {
  if latest is some(pace) {
    any trial: Trial {
      access.is_latest_trial(db, swimmer_id, trial) and trial.clocked.pace() == pace
    }
  } else {
    every id: Text { access.saved_trial(db, swimmer_id, id) is none }
  }
}
