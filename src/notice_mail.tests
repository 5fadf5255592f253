// These scenes try the mail against a relay that is down, or refuses it.
import server/scenarios {
  Behavior, PeerResponse, TestClient, checkpoint, kill, set_peer, set_peer_behavior, start, wait,
}
import ./main { play }
import ./notices { News }
import ./helpers/club { signed_in, swimmer_at }
import ./helpers/mailbag { mail_after, mail_so_far }
import ./helpers/sessions { cancels, changes_date, changes_pool, posted, tuesday }
import ./helpers/sheets { di_in_second, entering, in_three_weeks, signed_up, takes_off, withdraws }

fn refusing_ann(status: Int) -> Behavior {
  Behavior { response: :status(status), path: "ann@example.com" }
}

test "a cancellation reaches a mailbox that was full for a moment, and nobody else waits for it"
    with scenarios {
  play(() => {
    coach = signed_in("admin")
    (id, since) = (in_three_weeks(coach), checkpoint())
    set_peer_behavior("smtp", refusing_ann(552))
    cancels(coach, id)
    wait(2s)
    expect mail_so_far(since).to("bo").subjects() == ["Your session is canceled"]
    wait(18s)
    expect mail_so_far(since).to("ann").is_empty()
    set_peer("smtp", :ok, optional: true)
    wait(1h)
    for name in ["ann", "bo"] {
      expect mail_so_far(since).to(name).subjects() == ["Your session is canceled"]
    }
  })
}

test "a cancellation is sent once the relay stops refusing everyone, or is back after days"
    with scenarios {
  (response, outage): (PeerResponse, Duration) = each((:status(550), 20s), (:down, 80h))
  play(() => {
    coach = signed_in("admin")
    (id, since) = (in_three_weeks(coach), checkpoint())
    set_peer("smtp", response)
    cancels(coach, id)
    wait(outage)
    set_peer("smtp", :ok, optional: true)
    wait(1h)
    for name in ["ann", "bo"] {
      expect mail_so_far(since).to(name).subjects() == ["Your session is canceled"]
    }
  })
}

test "nobody is told of a place in a session that's over" with scenarios {
  (outage, is_told) = each((48h, false), (24h, true))
  play(() => {
    id = posted(signed_in("admin"), tuesday(lanes: 1))
    _ = (signed_up(id, "ann", 90), signed_up(id, "bo", 130))
    since = checkpoint()
    set_peer("smtp", :down)
    withdraws("ann", id)
    wait(outage)
    set_peer("smtp", :ok, optional: true)
    wait(1h)
    expect mail_so_far(since).to("bo").subjects().join("")
      == if is_told { "You have a place" } else { "" }
  })
}

test "a mail that's held up is still tried if its session is put off, and gives the new day"
    with scenarios {
  play(() => {
    coach = signed_in("admin")
    id = posted(coach, tuesday(lanes: 1))
    _ = (signed_up(id, "ann", 90), signed_up(id, "bo", 130))
    since = checkpoint()
    set_peer("smtp", :down)
    withdraws("ann", id)
    wait(1h)
    changes_date(coach, id, "2027-03-09")
    wait(99h)
    set_peer("smtp", :ok, optional: true)
    sent = mail_after(1h, since).to("bo")
    expect sent.subjects().sorted() == ["You have a place", "Your session has moved"]
    expect sent.letters.all(letter => letter.body.contains("2027-03-09 at 19:00"))
  })
}

// Each session ends at 20:00, and a scene starts at 9:00 on March 1.
table Distance | date: Str    | ends_in: Duration {
  tomorrow     | "2027-03-02" | 35h
  this_week    | "2027-03-05" | 107h
  three_weeks  | "2027-03-22" | 515h
}

table Outage        | length: Duration {
  moment            | 20s
  until_start       | 34h + 10m
  two_days          | 48h
  nearly_three      | 71h
  over_three        | 80h
  nearly_five       | 106h
  nearly_twenty_two | 514h
  month             | 720h
}

// A refusal is of everyone, or of just the swimmer whom the mail is for.
type Fault = down | stall | drop | refuse(ReplyCode, is_for_all: Bool)

table ReplyCode | number: Int {
  closing       | 421
  busy          | 450
  no_login      | 530
  no_mailbox    | 550
  full          | 552
  failed        | 554
}

fn Fault.behavior(self, name: Str) -> Behavior {
  match self {
    :down => Behavior { response: :down }
    :stall => Behavior { response: :stall }
    :drop => Behavior { response: :drop }
    :refuse(code, true) => Behavior { response: :status(code.number) }
    :refuse(code, false) => Behavior { response: :status(code.number), path: "{name}@example.com" }
  }
}

// Gives Di this news of "ann bo (speed) | cy di* (endurance)", or Ed if it's of a place.
fn cause(news: News, coach: TestClient, id: Str) {
  match news {
    :admitted | :moved_up => withdraws("ann", id)
    :taken_off => takes_off(coach, id, "di")
    :moved => changes_pool(coach, id)
    :canceled => cancels(coach, id)
  }
}

test "whatever the relay does, a mail that's true is tried for three days or until the session's end" (
  news: News,
  distance: Distance,
  fault: Fault,
  outage: Outage,
  is_restarted: Bool,
) with scenarios {
  play(() => {
    coach = signed_in("admin")
    id = di_in_second(coach)
    _ = signed_up(id, "ed", 98)
    changes_date(coach, id, distance.date)
    wait(10s)
    name = if news is :admitted { "ed" } else { "di" }
    set_peer_behavior("smtp", fault.behavior(name))
    cause(news, coach, id)
    wait(outage.length / 2)
    if is_restarted {
      kill()
      start([])
    }

    wait(outage.length / 2)
    set_peer("smtp", :ok, optional: true)
    back = checkpoint()
    wait(1h)
    is_due = outage.length < distance.ends_in
      or (outage.length < 72h and news is not :admitted | :moved_up)
    expect mail_so_far(back).to(name).subjects().count(it => it == notice_wording.subject(news))
      == if is_due { 1 } else { 0 }
  })
}

test "however an address is refused, and however much mail it has, nobody else is held up"
    with scenarios {
  code = ReplyCode.all[each(0..6)]
  play(() => {
    coach = signed_in("admin")
    (ann, bo) = (swimmer_at("ann", 90), swimmer_at("bo", 90))
    ids = List.filled_by(30, _ => posted(coach, tuesday()))
    for id in ids { ann.send(entering(ann, id)) }
    for id in ids[27..] { bo.send(entering(bo, id)) }
    set_peer_behavior("smtp", refusing_ann(code.number))
    for id in ids[..27] { cancels(coach, id) }
    for id in ids[27..] {
      since = checkpoint()
      cancels(coach, id)
      wait(2s)
      expect mail_so_far(since).to("bo").subjects() == ["Your session is canceled"]
      wait(5m - 2s)
    }
  })
}

test "nothing that a coach can type keeps a mail from being sent" with scenarios {
  typed = each("a\u{0}b", "a\rb", "a\n.\nb", "\u{1b}é\u{2028}", "⸻".repeat(60))
  play(() => {
    coach = signed_in("admin")
    var details = tuesday()
    (details.plan.title, details.plan.pool) = (typed, typed)
    id = posted(coach, details)
    _ = signed_up(id, "ann", 90)
    since = checkpoint()
    cancels(coach, id)
    expect mail_after(30s, since).to("ann").last_body().contains("canceled")
  })
}
