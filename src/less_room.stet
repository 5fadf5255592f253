// Helps a coach choose who comes off a sheet when its limits tighten. `planning.update` saves that.
import fields
import server/backend { Staff }
import ../share/stamps { SignUpId }
import ../share/swimming { Limits }
import ./access
import ./board
import ./lanes { can_fit, fits }
import ./sheet { unnamed }
import ./state { database, State }

// Two members may share a name, but never an address.
pub data Candidate { key id: SignUpId, name: Text, lane: Int, pace: Int, email: Text }

pub Candidate is fields.Fields

// Gives the confirmed swimmers, in the order of their lanes.
export query candidates(coach: Staff, id: Text) -> List<Candidate> {
  (db, viewer) = (database.state(), access.as_member(coach))
  var found = List<Candidate>()
  for index, lane in board.lanes_of(db, viewer, access.any_session(db, viewer, id).sheet) {
    for entry in lane {
      email = database.members().get(entry.id)?.name else panic("a swimmer keeps their account")
      found.push(Candidate {
        id: entry.sign_up_id(),
        name: entry.name,
        lane: index + 1,
        pace: entry.pace,
        email,
      })
    }
  }

  found
}

export query rest_fit(
  coach: Staff,
  db: State,
  id: Text,
  limits: Limits,
  leaving: List<SignUpId>,
) -> Bool {
  claim if db.sessions.row(id) is some(saved) {
    succeeds and result == fits(unnamed(saved.sheet.confirmed, leaving), limits)
  }

  sheet = access.any_session(db, access.as_member(coach), id).sheet
  can_fit(sheet.confirmed_apart_from(leaving), limits)
}
