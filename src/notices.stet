// Tells swimmers by mail when a change affects them.
import json { Json }
import logging
import smtp
import server/jobs
import server/mail
import server/rules
import server/saved_state { Tx }
import ./lanes { Swimmer }
import ./mail_settings
import ./session { Session }
import ./state { database, State }

table News  | subject: Str {
  admitted  | "You have a place"
  taken_off | "A coach has taken you off the sheet"
  moved     | "Your session has moved"
  canceled  | "Your session is canceled"
  moved_up  | "You have your first choice"
}

News is Json

data Notice { swimmer_id: Text, session_id: Text, news: News }

Notice is Json {
  is_saved = true
  version = 2

  fn upgrade(take old: NoticeV1) -> Notice {
    news: News = match old.subject {
      "You have a place" => :admitted
      "A coach has taken you off the sheet" => :taken_off
      "Your session is canceled" => :canceled
      else => :moved
    }

    Notice { swimmer_id: old.swimmer_id, session_id: old.session_id, news }
  }
}

// An earlier release may have left some of these in the queue, each with one of four subjects.
data NoticeV1 { swimmer_id: Text, session_id: Text, subject: Text }
NoticeV1 is Json

data Notices {}

Notices is jobs.Queue {
  name = "notices"
  Value = Notice
}

// Saves a changed session, and queues its notices in the same transaction so that none is lost.
pub fn save_and_tell(edit db: State, edit tx: Tx, id: Str, changed: Session) {
  was = db.sessions.get(id) else panic("only a saved session is changed")
  for swimmer in was.sheet.everyone() {
    for news in news_for(swimmer, was, changed) {
      // People know what they've done, but a coach may not see that it has let them in too, or
      // moved them up. Their own sign-up is then as it was.
      is_side_effect = news is :admitted | :moved_up
        and changed.sheet.confirmed.any(it => it.in_first() == swimmer.in_first())
      if swimmer.id == tx.user_id and not is_side_effect { continue }
      Notices {}.add(edit tx, swimmer.id, Notice { swimmer_id: swimmer.id, session_id: id, news })
    }
  }

  db.sessions.put(id, changed)
}

// `swimmer` is their entry as it was.
fn news_for(swimmer: Swimmer, was: Session, now: Session) -> List<News> {
  if now.is_canceled { return [:canceled] }
  entry = now.sheet.find(swimmer.id) else return [:taken_off]
  var news = List<News>()
  if now.sheet.is_confirmed(swimmer.id) and not was.sheet.is_confirmed(swimmer.id) {
    news.push(:admitted)
  }

  if swimmer.is_in_second() and not entry.is_in_second() { news.push(:moved_up) }
  if now.starts != was.starts or now.plan.pool != was.plan.pool { news.push(:moved) }
  news
}

// Notices are retried in any order, so a later change may have overtaken one.
fn Notice.is_still_true(self, session: Session, now: Moment) -> Bool {
  entry = session.sheet.find(@swimmer_id)
  is_listed = entry is not none
  has_place =
    session.sheet.is_confirmed(@swimmer_id) and not session.is_canceled and now < session.ends()
  match @news {
    :admitted => has_place
    :moved_up => has_place and entry?.is_in_second() == false
    :taken_off => not is_listed
    :moved => is_listed and not session.is_canceled
    :canceled => true
  }
}

// The workout is looked up as the mail is sent, since it may have changed since it was queued.
fn Notice.opening(self, session: Session) -> Text {
  if @news is not :admitted | :moved_up { return "{@news.subject}." }
  entry = session.sheet.find(@swimmer_id) else panic("a notice that's no longer true isn't sent")
  "{@news.subject}. Your workout is {entry.workout.name}."
}

// Sends the notices until the server stops. A relay's refusal may only last a moment, so it's
// `send` that says when to give up. Any pace but `:exact` would slow everyone's mail while one
// address is refused.
pub fn send_all() {
  options = jobs.Options { give_up: :not_ever, max_concurrent: 8, max_concurrent_per_owner: 1 }
  Notices {}.run_calls(database, :exact, job => send(job.value, job.added_at), options: options)
}

// An earlier release gave up too soon, and the queue keeps what it gave up for 30 days.
pub fn retry_given_up() {
  database.change(rules.no_caller(), (_, tx) => Notices {}.retry_all_now(edit tx))
}

fn send(notice: Notice, queued: Moment) {
  member = database.members().get(notice.swimmer_id) else return
  if member.disabled { return }
  address = smtp.Address.parse_international(member.name) else return
  session =
    database.state().sessions.get(notice.session_id) else panic("a session is never deleted")
  now = Clock.now()
  if not notice.is_still_true(session, now) { return }
  if now >= max(queued + 72h, session.ends()) {
    logging.warn("a mail about session {notice.session_id} was given up, as that's over")
    return
  }

  (plan, subject) = (session.plan, notice.news.subject)
  var start: Text = "{plan.start.hour}:{plan.start.minute.zero_pad(2)}"
  if notice.news is :moved { start += " ({session.zone} time)" }
  link: Href = "{mail_settings.site_url()}/sessions/{notice.session_id}"
  mailer = mail_settings.mailer()
  message = smtp.Mail {
    sender: smtp.Mailbox { name: "", address: mailer.sender },
    to: [smtp.Mailbox { name: "", address }],
    subject,
    text: "{notice.opening(session)}\n\n{plan.title}\n{plan.date} at {start}\n{plan.pool}\n\n{link}\n",
  }

  with mail.Transport = mailer.relay { jobs.require_sent(mail.try_send("", message)) }
}
