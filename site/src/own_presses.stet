// Makes a swimmer's quick presses in one tab end as they last asked.
//
// A press names the sign-up by the stamp that was on the screen, and the server refuses it if
// that's out of date. But the screen may not show this tab's own last press yet. So a press that
// follows a change sends the stamp that the change gave, a withdrawal waits until that's known, and
// nothing is saved behind a withdrawal, where it would have to sign the swimmer up again.
import calls { Seen }
import ../../share/entries { Wishes }
import ../../share/stamps { Stamp }
import ../../src/sign_ups { Slot }

pub helper own_presses(session_id: Text) {
  var changed_to: Stamp? = none  // the stamp that this tab's last change gave the sign-up

  pub live may_save = Server.sign_ups.withdraw.pending.is_empty()

  // `shown` is none if the screen showed no sign-up, and this then makes one.
  pub fn save(slot: Seen<Slot>, shown: Stamp?, wishes: Wishes) {
    sent = shown.map(stamp => newest(stamp, @changed_to))
    await Server.sign_ups.enter(slot, sent, wishes.first, second: wishes.second)

    // `enter` is proved to save just this stamp when it succeeds. If another device has changed the
    // sign-up again since, the stamp is out of date, and a press that sends it is rightly refused.
    @changed_to = sent?.revised()
  }

  pub fn withdraw(shown: Stamp) {
    await until Server.sign_ups.enter.pending.is_empty()
    await Server.sign_ups.withdraw(session_id, newest(shown, @changed_to))
  }
}

// This is the stamp that was shown, unless the tab has since changed that same sign-up.
fn newest(shown: Stamp, changed_to: Stamp?) -> Stamp {
  own = changed_to else return shown
  if own.number == shown.number and own.revision > shown.revision { own } else { shown }
}
