// What the server saves. Rows are held in memory, and each change is synced to a log on disk before
// the reply is sent. The rules for a change are in state_rules.stet.
import time
import server/private_rows { Private }
import server/saved_state
import server/store
import ../share/swimming { TrialSeconds, TrialTime, trial_lasts_days }
import ./lanes { Swimmer }
import ./roles { Role }
import ./session { Session }
import ./sheet { Sheet }
import ./sheet_rules

part state_rules

// A form shows the message that follows each `where`.
pub type UserName = Text
  where not it.is_blank() and it.char_count() <= 100, "Enter a name of up to 100 characters."

pub data SavedTrial { swum_on: time.Date, seconds: TrialSeconds }

pub const max_trials = 1000  // for each swimmer

pub data SessionIndexes { ends: store.Index<Moment> }

pub SessionIndexes is store.Indexes<Text, Session> {
  fn add_keys(edit self, _id: Text, session: Session) { @ends.add(session.ends()) }
}

pub type State {
  // By user id. Swimmers see these of each other, and never an email address.
  pub names: store.Table<Text, UserName> = store.Table(),

  // By the swimmer's id, and then the trial's.
  pub trials: store.Table<(Text, Text), Private<SavedTrial>> = store.Table(),

  // By session id, which sorts in the order that they were posted.
  pub sessions: store.Table<Text, Session, store.InMemory, SessionIndexes> = store.Table(),
}

pub State is store.Tables

// The sessions that haven't ended, the soonest first.
pub fn State.upcoming_ids(self, now: Moment) -> List<Text> {
  @sessions
    .all_by(it => it.ends)
    .from(now)
    .keys()
    .sorted_by(id => @sessions.get(id)?.starts else now)
}

// All that has changed in the sessions is that this swimmer has left this one.
pub spec fn State.has_taken_off(self, before: State, id: Str, swimmer_id: Str) -> Bool {
  @sessions.differs_only_at(before.sessions, id)
    and before.sessions.row(id) is some(was)
    and @sessions.row(id) is some(now)
    and now == Session { ..was, sheet: now.sheet }
    and now.sheet.follows_leaving(was.sheet, swimmer_id)
}

pub const database = saved_state.Database<State>.new()
