// Sends the notices that are queued, and decides when to give one up.
import logging
import smtp
import server/jobs { Queue }
import server/mail
import ./mail_settings
import ./notice_wording
import ./notices { Notice, Notices }
import ./session { Session }
import ./state { database }

// A notice is tried for this long, or until its session ends if that's later.
const tried_for_at_least = 72h

// Sends the notices until the server stops. A relay's refusal may only last a moment, so the queue
// never gives up by itself. Any pace but `:exact` would slow everyone's mail while one address is
// refused.
pub fn send_all() {
  options = jobs.Options { give_up: :not_ever, max_concurrent: 8, max_concurrent_per_owner: 1 }
  Notices {}.run_calls(
    database,
    :exact,
    job => send_if_due(job.value, job.added_at),
    options: options,
  )
}

// If this returns, the notice leaves the queue. If it fails, it's called again later.
fn send_if_due(notice: Notice, queued: Moment) {
  address = address_of(notice.swimmer_id) else return
  session =
    database.state().sessions.get(notice.session_id) else panic("a session is never deleted")
  now = Clock.now()
  if not notice.is_still_true(session, now) { return }
  if now >= deadline(queued, session) {
    logging.warn("a mail about session {notice.session_id} was given up, as that's over")
    return
  }

  send(notice, session, address)
}

// Returns none for someone who isn't to be mailed.
fn address_of(swimmer_id: Str) -> smtp.Address? {
  member = try database.members().get(swimmer_id)
  if member.disabled { none } else { smtp.Address.parse_international(member.name) }
}

fn deadline(queued: Moment, session: Session) -> Moment {
  max(queued + tried_for_at_least, session.ends())
}

fn send(notice: Notice, session: Session, address: smtp.Address) {
  link: Href = "{mail_settings.site_url()}/sessions/{notice.session_id}"
  mailer = mail_settings.mailer()
  message = smtp.Mail {
    sender: smtp.Mailbox { name: "", address: mailer.sender },
    to: [smtp.Mailbox { name: "", address }],
    subject: notice_wording.subject(notice.news),
    text: notice_wording.body(notice, session, link),
  }

  with mail.Transport = mailer.relay { jobs.require_sent(mail.try_send("", message)) }
}
