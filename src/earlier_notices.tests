import error
import tasks
import server/jobs
import server/saved_state
import server/scenarios { checkpoint, kill, run_command, set_peer, start, wait }
import ./main { play_with, store_options }
import ./state
import ./helpers/club { signed_in }
import ./helpers/mailbag { mail_so_far }
import ./helpers/sessions { cancels }
import ./helpers/sheets { in_three_weeks }

test "a notice that an earlier release queued keeps its news" {
  (subject, news) = each(
    ("You have a place", News.admitted),
    ("A coach has taken you off the sheet", News.taken_off),
    ("Your session has moved", News.moved),
    ("Your session is canceled", News.canceled),
  )

  saved = json.fill(`{"swimmer_id": "ann", "session_id": "1", "subject": ?}`, subject)
  expect json.decode_saved<Notice>(saved) == Notice { swimmer_id: "ann", session_id: "1", news }
}

// Stands in for an earlier release, which gave a mail up at the relay's first refusal.
fn give_up_on_all() -> u8 {
  with saved_state.Store = database.open(store_options) {
    _ = tasks.within(1m, () => {
      Notices {}.run_calls(database, :one_peer, _ => fail jobs.give_up(error.other("refused")))
    })

    expect database.jobs().count_given_up(Notices {}) == 2
  } catch _ {
    return 1
  }

  0
}

test "a mail that an earlier release gave up is sent if it's still due" with scenarios {
  (downtime, is_due) = each((100h, true), (600h, false))
  play_with(
    _ => give_up_on_all(),
    () => {
      coach = signed_in("admin")
      (id, since) = (in_three_weeks(coach), checkpoint())
      set_peer("smtp", :down)
      cancels(coach, id)
      wait(1s)
      kill()
      expect run_command("", program: "earlier").exit_code == 0
      set_peer("smtp", :ok, optional: true)
      wait(downtime)
      for _ in 0..2 {
        start([])
        wait(1m)
      }

      for name in ["ann", "bo"] {
        expect mail_so_far(since).to(name).subjects().join("")
          == if is_due { "Your session is canceled" } else { "" }
      }
    },
  )
}
