// Deals with what earlier releases may have left in the queue of notices.
import json { Json }
import server/jobs { Queue }
import server/rules
import ./notices { News, Notice, Notices }
import ./state { database }

// The first notices had one of four subjects in place of their news.
pub data NoticeV1 { swimmer_id: Text, session_id: Text, subject: Text }

pub NoticeV1 is Json

pub fn NoticeV1.upgraded(self) -> Notice {
  news: News = match @subject {
    "You have a place" => :admitted
    "A coach has taken you off the sheet" => :taken_off
    "Your session is canceled" => :canceled
    else => :moved
  }

  Notice { swimmer_id: @swimmer_id, session_id: @session_id, news }
}

// An earlier release gave up too soon, and the queue keeps what it gave up for 30 days.
pub fn retry_given_up() {
  database.change(rules.no_caller(), (_, tx) => Notices {}.retry_all_now(edit tx))
}
