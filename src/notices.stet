// Tells swimmers by mail when someone else's change affects them.
import json { Json }
import smtp
import server/jobs
import server/mail
import server/saved_state { Tx }
import ./mail_settings
import ./session { Session }
import ./state { database, State }

table News  | subject: Str {
  admitted  | "You have a place"
  taken_off | "A coach has taken you off the sheet"
  moved     | "Your session has moved"
  canceled  | "Your session is canceled"
}

data Notice { swimmer_id: Text, session_id: Text, subject: Text }
Notice is Json { is_saved = true }

data Notices {}

Notices is jobs.Queue {
  name = "notices"
  Value = Notice
}

// Saves a changed session, and queues its notices in the same transaction so that none is lost.
pub fn save_and_tell(edit db: State, edit tx: Tx, id: Str, changed: Session) {
  was = db.sessions.get(id) else panic("only a saved session is changed")
  for swimmer in was.sheet.everyone() {
    if swimmer.id == tx.user_id { continue }
    news = news_for(swimmer.id, was, changed) else continue
    Notices {}.add(edit tx, id, Notice {
      swimmer_id: swimmer.id,
      session_id: id,
      subject: news.subject,
    })
  }

  db.sessions.put(id, changed)
}

fn news_for(swimmer_id: Str, was: Session, now: Session) -> News? {
  if now.is_canceled { return :canceled }
  if now.sheet.find(swimmer_id) is none { return :taken_off }
  if now.sheet.is_confirmed(swimmer_id) and not was.sheet.is_confirmed(swimmer_id) {
    return :admitted
  }

  if now.starts != was.starts or now.plan.pool != was.plan.pool { :moved } else { none }
}

// Sends the notices until the server stops.
pub fn send_all() {
  Notices {}.run_calls(database, :one_peer, job => send(job.value))
}

fn send(notice: Notice) {
  member = database.members().get(notice.swimmer_id) else return
  if member.disabled { return }
  address = smtp.Address.parse_international(member.name) else return
  plan = database.state().sessions.get(notice.session_id)?.plan else return
  start: Text = "{plan.start.hour}:{plan.start.minute.zero_pad(2)}"
  link: Href = "{mail_settings.site_url()}/sessions/{notice.session_id}"
  mailer = mail_settings.mailer()
  message = smtp.Mail {
    sender: smtp.Mailbox { name: "", address: mailer.sender },
    to: [smtp.Mailbox { name: "", address }],
    subject: notice.subject,
    text: "{notice.subject}.\n\n{plan.title}\n{plan.date} at {start}\n{plan.pool}\n\n{link}\n",
  }

  with mail.Transport = mailer.relay { jobs.require_sent(mail.try_send("", message)) }
}
