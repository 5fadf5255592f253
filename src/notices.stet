// Who is told of a change to a session, and for how long that news is true. A notice waits in a
// queue until notice_mail.stet sends it, in the words of notice_wording.stet.
import json { Json }
import server/jobs
import server/saved_state { Tx }
import ./earlier_notices { NoticeV1 }
import ./lanes { Swimmer }
import ./session { Session }

pub type News = admitted | taken_off | moved | canceled | moved_up

pub News is Json

// Whether the swimmer has been given a place, or their first choice.
pub fn News.is_a_gain(self) -> Bool { self is :admitted | :moved_up }

pub data Notice { swimmer_id: Text, session_id: Text, news: News }

pub Notice is Json {
  is_saved = true
  version = 2

  fn upgrade(take old: NoticeV1) -> Notice { old.upgraded() }
}

pub data Notices {}

pub Notices is jobs.Queue {
  name = "notices"
  Value = Notice
}

// Queues a notice for each thing that someone on the sheet needs to hear about this change.
pub fn queue_all(edit tx: Tx, session_id: Str, was: Session, now: Session) {
  for swimmer in was.sheet.everyone() {
    for news in news_for(swimmer, was, now) {
      if swimmer.id == tx.user_id and not is_unasked_gain(news, swimmer, now) { continue }
      Notices {}.add(edit tx, swimmer.id, Notice { swimmer_id: swimmer.id, session_id, news })
    }
  }
}

// `swimmer` is their entry as it was.
fn news_for(swimmer: Swimmer, was: Session, now: Session) -> List<News> {
  if now.is_canceled { return [:canceled] }
  entry = now.sheet.find(swimmer.id) else return [:taken_off]
  var news = List<News>()
  if now.sheet.is_confirmed(swimmer.id) and not was.sheet.is_confirmed(swimmer.id) {
    news.push(:admitted)
  }

  if swimmer.is_in_second() and not entry.is_in_second() { news.push(:moved_up) }
  if now.starts != was.starts or now.plan.pool != was.plan.pool { news.push(:moved) }
  news
}

// Whoever makes a change knows what they've done, and isn't mailed about it. The exception is a
// gain that they didn't ask for by changing their own sign-up, as when a coach disables someone and
// gets that place.
fn is_unasked_gain(news: News, swimmer: Swimmer, now: Session) -> Bool {
  news.is_a_gain() and now.sheet.find(swimmer.id)?.in_first() == swimmer.in_first()
}

// Notices are retried in any order, so a later change may have overtaken one.
pub fn Notice.is_still_true(self, session: Session, now: Moment) -> Bool {
  entry = session.sheet.find(@swimmer_id)
  is_listed = entry is not none
  has_place =
    session.sheet.is_confirmed(@swimmer_id) and not session.is_canceled and now < session.ends()
  match @news {
    :admitted => has_place
    :moved_up => has_place and entry?.is_in_second() == false
    :taken_off => not is_listed
    :moved => is_listed and not session.is_canceled
    :canceled => true
  }
}
