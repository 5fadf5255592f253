// What the server saves, and the rules that it follows. Rows are held in memory, and each change is
// synced to a log on disk before the reply is sent.
import time
import server/members
import server/private_rows { Private }
import server/saved_state
import server/store
import ../share/swimming { TrialSeconds }
import ./roles { Role }
import ./session { Session }

// A form shows the message that follows each `where`.
pub type UserName = Text
  where not it.is_blank() and it.char_count() <= 100, "Enter a name of up to 100 characters."

pub data SavedTrial { swum_on: time.Date, seconds: TrialSeconds }

pub data SessionIndexes { ends: store.Index<Moment> }

pub SessionIndexes is store.Indexes<Text, Session> {
  fn add_keys(edit self, _id: Text, session: Session) { @ends.add(session.ends()) }
}

pub type State {
  // By user id. Show these to others, and not email addresses.
  pub names: store.Table<Text, UserName> = store.Table(),
  // by id
  pub trials: store.Table<(Text, Text), Private<SavedTrial>> = store.Table(),  // by swimmer and id
  pub sessions: store.Table<Text, Session, store.InMemory, SessionIndexes> = store.Table(),
}

pub State is store.Tables

pub const database = saved_state.Database<State>.new()

// Users sign in with an email address that they've shown is theirs. Their session is in a cookie.
pub const store_options: saved_state.Options = saved_state.Options {
  members: members.Options {
    token_transport: :cookie,
    names: :confirmed_emails,
    // So that an admin who leaves can be removed by another. Any admin can then demote or disable
    // the rest, so say that in your README.
    top_role: Role.admin.rank(),
  },
}

pub State is saved_state.Stored {
  keeps_members = true
  keeps_jobs = true
  staff_role = Role.coach.rank()  // The lowest rank for an export that takes `Staff`.

  // This runs after every change, whichever mutation, job or sign-up made it. If a rule is broken,
  // nothing is saved. A rule with a `proved require` is also proved of every mutation.
  fn rules(before: State, after: State, edit tx: saved_state.Tx) {
    // A new table won't compile until it's listed here. Give it a rule, or write `name: _`.
    State { names, sessions, trials } = after

    only_own_name = names.all_changes(before.names, (member_id, _, _) => member_id == tx.user_id)
    tx.guard_rule(
      "only staff can set someone else's name",
      only_own_name or tx.role >= Role.coach.rank(),
    )

    only_own_trials = trials.all_changes(before.trials, (key, _, _) => key.0 == tx.user_id)
    kept_trials = tx.keeps_rule("only a swimmer can log or delete their trials", only_own_trials)
    proved require kept_trials

    only_coaches = tx.role >= Role.coach.rank()
      or sessions.all_changes(before.sessions, (_, was, now) => {
        was is some(earlier) and now is some(later) and has_same_setup(earlier, later)
      })

    kept_coaches = tx.keeps_rule("only a coach can post, edit or cancel a session", only_coaches)
    proved require kept_coaches

    only_open =
      sessions.all_old_rows(before.sessions, was => not was.is_canceled and tx.now < was.starts)
    kept_open =
      tx.keeps_rule("a session that has started or been canceled never changes", only_open)
    proved require kept_open
  }
}

fn has_same_setup(a: Session, b: Session) -> Bool {
  a.plan == b.plan
    and a.zone == b.zone
    and a.starts == b.starts
    and a.is_canceled == b.is_canceled
    and a.sheet.limits == b.sheet.limits
}
