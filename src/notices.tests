import calls { Edit, Seen }
import server/scenarios { Checkpoint, checkpoint, last_as_reply, set_peer, wait }
import ./account { signed_in }
import ./board
import ./main { play }
import ./people { id_of }
import ./planning { clock, posted, tuesday }
import ./sign_ups { signed_up }

fn mail_to(name: Str, since: Checkpoint) -> Text {
  wait(30s)
  sent = since.outgoing_calls("MAIL {name}@example.com")
  if sent.is_empty() { "" } else { copy last_as_reply(sent).body }
}

fn subjects_to(name: Str, since: Checkpoint) -> List<Text> {
  since.outgoing_calls("MAIL {name}@example.com").map(mail => Text(mail.header("subject")))
}

test "swimmers are mailed about just the changes that affect them" with scenarios {
  play(() => {
    coach = signed_in("admin")
    id = posted(coach, tuesday(lanes: 1))
    (ann, _, _) = (signed_up(id, "ann", 100), signed_up(id, "bo", 130), signed_up(id, "cy", 80))
    since = checkpoint()
    ann.send(Server.sign_ups.withdraw(id))
    expect mail_to("bo", since).contains("You have a place")
    expect mail_to("ann", since) == "" and mail_to("cy", since) == ""

    var moved = tuesday(lanes: 1)
    moved.plan.start = clock("06:05")
    _ = coach.send(Server.planning.update(id, Edit.of(tuesday(lanes: 1), moved)))
    expect mail_to("cy", since).contains("2027-03-02 at 6:05")

    shown = coach.send(Server.board.show(id))
    coach.send(Server.planning.take_off(id, shown.waiting[0].entry.id))
    coach.send(Server.planning.cancel(Seen.of(shown.slot)))
    expect mail_to("cy", since).contains("taken you off")
      and mail_to("bo", since).contains("canceled")
  })
}

test "a change of pool is mailed, but not to someone who has been disabled" with scenarios {
  play(() => {
    coach = signed_in("admin")
    id = posted(coach, tuesday())
    _ = (signed_up(id, "ann", 100), signed_up(id, "bo", 100))
    since = checkpoint()
    coach.send(Server.people.set_disabled(id_of(coach, "bo"), true))
    var moved = tuesday()
    moved.plan.pool = "The lido"
    _ = coach.send(Server.planning.update(id, Edit.of(tuesday(), moved)))
    mail = mail_to("ann", since)
    expect mail.contains("has moved") and mail.contains("The lido")
    expect mail_to("bo", since) == ""
  })
}

test "a mail that was held up doesn't offer a place in a session that's been canceled"
    with scenarios {
  play(() => {
    coach = signed_in("admin")
    id = posted(coach, tuesday(lanes: 1))
    (ann, _) = (signed_up(id, "ann", 100), signed_up(id, "bo", 130))
    since = checkpoint()
    set_peer("smtp", :down)
    ann.send(Server.sign_ups.withdraw(id))
    wait(1m)
    coach.send(Server.planning.cancel(Seen.of(coach.send(Server.board.show(id)).slot)))
    set_peer("smtp", :ok)
    wait(5m)
    expect subjects_to("bo", since) == ["Your session is canceled"]
  })
}
