// A swimmer's own time trials.
import calls
import time
import server/backend { Tx, User }
import server/private_rows { Private }
import ../share/swimming { Trial }
import ./access
import ./state { SavedTrial, State, max_trials }

pub data LoggedTrial { key id: Text, trial: Trial }

// Gives the latest first.
export query mine(user: User, db: State) -> List<LoggedTrial> {
  access.own_trials(db, access.member(user)).map(((id, trial)) => LoggedTrial { id, trial })
}

export mutation log(user: User, edit db: State, edit tx: Tx, trial: Trial) {
  member = access.member(user)

  // No clock is more than 14 hours ahead of UTC.
  if trial.swum_on > time.date(tx.now + 14h) {
    fail calls.invalid("That day hasn't come yet.", field: "swum_on")
  }

  if db.trials.count_under(member.id) >= max_trials {
    fail calls.invalid("You can keep {max_trials.with_commas()} trials. Delete an old one first.")
  }

  saved = SavedTrial { swum_on: trial.swum_on, seconds: trial.clocked.seconds }
  db.trials.insert((member.id, tx.new_id()), Private(member.id, saved))
}

// A trial is never edited, so its id says all that the swimmer saw.
export mutation delete(user: User, edit db: State, id: Text) {
  db.trials.remove((access.member(user).id, id))
}
