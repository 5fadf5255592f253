// How a session that has been changed is saved.
import server/saved_state { Tx }
import ./notices
import ./session { Session }
import ./state { State }

// Every change to a posted session ends here. Its mail is queued in the same transaction, so that
// none is lost.
pub fn save_session(edit db: State, edit tx: Tx, id: Str, changed: Session) {
  was = db.sessions.get(id) else panic("only a saved session is changed")
  notices.queue_all(edit tx, id, was, changed)
  db.sessions.put(id, changed)
}
