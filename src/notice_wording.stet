// What a notice's mail says. It describes the session as it is when the mail is sent, which may not
// be as it was when the notice was queued.
import ./notices { News, Notice }
import ./session { Session }

pub table subject(news: News) -> Str {
  :admitted  => "You have a place"
  :taken_off => "A coach has taken you off the sheet"
  :moved     => "Your session has moved"
  :canceled  => "Your session is canceled"
  :moved_up  => "You have your first choice"
}

pub fn body(notice: Notice, session: Session, link: Href) -> Text {
  """
    {opening(notice, session)}

    {session.plan.title}
    {date_and_time(notice.news, session)}
    {session.plan.pool}

    {link}

    """
}

fn opening(notice: Notice, session: Session) -> Text {
  if not notice.news.is_a_gain() { return "{subject(notice.news)}." }
  entry =
    session.sheet.find(notice.swimmer_id) else panic("a notice that's no longer true isn't sent")
  "{subject(notice.news)}. Your workout is {entry.workout.name}."
}

// The news of a move names the zone, since that may be all that has changed.
fn date_and_time(news: News, session: Session) -> Text {
  start = session.plan.start
  local: Text = "{session.plan.date} at {start.hour}:{start.minute.zero_pad(2)}"
  if news is :moved { "{local} ({session.zone} time)" } else { local }
}
