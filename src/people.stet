// What coaches and admins do to other people's accounts. Each can change those of a lower rank, and
// admins can also demote or disable each other. Nobody can change their own, so an admin is always
// left.
//
// Nothing here sets a password or an address, since whoever can do that can sign in as anyone, and
// read what's private to them. People choose their own passwords, by a link that's mailed to them.
import calls
import fields
import time
import server/backend { After, Staff, Tx }
import server/members
import server/password_reset
import ./access
import ./account
import ./account { UserName }
import ./account_mail
import ./roles
import ./roles { Role }
import ./saving { save_session }
import ./session { Session }
import ./state { database, State }

// If the role went to whoever joined first, a stranger could take over a new server. If no admin
// can sign in, a new ADMIN_EMAIL adds another, who can then disable the old ones.
pub fn add_first_admin() {
  members.add_admin_from_env_with(
    "ADMIN_EMAIL",
    "ADMIN_PASSWORD",
    database,
    Role.admin.rank(),
    (draft, admin) => { draft.state.names.insert(admin.id, "Admin") },
  )
}

pub data Person {
  key id: Text,
  name: Text,
  email: Text,
  role: Role,
  pace: Int?,
  last_trial: time.Date?,
  is_invited: Bool,
  is_disabled: Bool,
  may_change: Bool,
}

pub Person is fields.Fields

export query list(staff: Staff) -> List<Person> {
  database.members().list().items.map(member => {
    trial = access.latest_trial_of(database.state(), staff, member.id)
    Person {
      id: member.id,
      name: account.name_of(database.state(), member.id),
      email: member.name,
      role: roles.with_rank(member.role),
      pace: trial?.clocked.pace(),
      last_trial: trial?.swum_on,
      is_invited: member.invited,
      is_disabled: member.disabled,
      may_change: member.role < staff.role
        or (member.role == staff.role
          and staff.role >= Role.admin.rank()
          and member.id != staff.id),
    }
  })
}

// Adds a member, and mails them a link. Until they've used it, inviting them again sends a new one.
// Checking the mail settings needs a port, which a transaction can't use. So this returns `After`,
// and Invitation's `save` is the transaction.
export mutation invite(_: Staff, name: UserName, email: Text, role: Role) -> After<Invitation, ()> {
  account_mail.check_can_send()
  After(Invitation { name, email, role })
}

data Invitation { name: UserName, email: Text, role: Role }

Invitation is backend.Change {
  fn save(self, staff: Staff, edit db: State, edit tx: Tx) {
    if @role is not :swimmer { check_may_give(staff, @role) }
    member = password_reset.invite(edit tx, @email, members.as_staff(staff), database)
    members.set_role(edit tx, member.id, @role.rank(), members.as_staff(staff), database)
    db.names.put(member.id, @name)
  }
}

// Removes someone who hasn't accepted, which ends their link and frees their address.
export mutation withdraw(staff: Staff, edit db: State, edit tx: Tx, id: Text) {
  members.withdraw_invitation(edit tx, id, members.as_staff(staff), database)
  db.names.remove(id)
}

// If they've been given a role since the coach's screen was drawn, they keep it.
export mutation let_in(staff: Staff, edit _db: State, edit tx: Tx, id: Text) {
  rank = tx.members.get(id)?.role else fail calls.not_found("That account has gone.")
  if rank != Role.newcomer.rank() { return }
  members.set_role(edit tx, id, Role.swimmer.rank(), members.as_staff(staff), database)
}

// This is refused if they've been let in since, as they may have places to lose by now.
export mutation turn_away(staff: Staff, edit _db: State, edit tx: Tx, id: Text) {
  rank = tx.members.get(id)?.role else fail calls.not_found("That account has gone.")
  if rank != Role.newcomer.rank() {
    fail calls.invalid("They've just been let in. To keep them out, disable their account.")
  }

  members.disable(edit tx, id, members.as_staff(staff), database)
}

fn check_may_give(staff: Staff, role: Role) {
  roles.check_is_admin(staff.role)
  if role is :newcomer {
    fail calls.invalid("To keep someone out, disable their account.")
  }
}

export mutation set_role(staff: Staff, edit _db: State, edit tx: Tx, id: Text, role: Role) {
  check_may_give(staff, role)
  members.set_role(edit tx, id, role.rank(), members.as_staff(staff), database)
}

// For someone who has left. They're signed out and can't sign in, and their places go to others.
export mutation set_disabled(
  staff: Staff,
  edit db: State,
  edit tx: Tx,
  id: Text,
  is_disabled: Bool,
) {
  // The store's rules let a coach take anyone off, so only this says that nobody else is.
  claim if succeeds { takes_off_only(old db, db, id) }

  if is_disabled {
    members.disable(edit tx, id, members.as_staff(staff), database)
    leave_open_sessions(edit db, edit tx, id)
  } else {
    members.enable(edit tx, id, members.as_staff(staff), database)
  }
}

// Each session is as it was, or else all that has changed is that this swimmer has left it.
spec fn takes_off_only(before: State, after: State, swimmer_id: Str) -> Bool {
  every id: Text {
    if before.sessions.row(id) is some(was) {
      after.sessions.row(id) is some(now)
        and (identical(now, was)
          or (now == Session { ..was, sheet: now.sheet }
            and now.sheet.follows_leaving(was.sheet, swimmer_id)
            and not now.sheet.lists(swimmer_id)))
    }
  }
}

fn leave_open_sessions(edit db: State, edit tx: Tx, swimmer_id: Str) {
  for id in db.upcoming_ids(tx.now) {
    invariant takes_off_only(old db, db, swimmer_id)
    invariant every any_id: Text {
      if db.sessions.row(any_id) is some(now) {
        (old db).sessions.row(any_id) is some(was)
          and (every waiter in now.sheet.waiting { was.sheet.waiting.has(waiter) })
          and (every other in was.sheet.confirmed {
            other.id == swimmer_id or now.sheet.has_kept(other)
          })
          and if was.sheet.is_in_order() { now.sheet.is_in_order() }
      }
    }

    var session = db.sessions.get(id) else continue
    if session.stage(tx.now) is not :open or session.sheet.find(swimmer_id) is none { continue }
    session.sheet.leave(swimmer_id)
    save_session(edit db, edit tx, id, session)
  }
}
