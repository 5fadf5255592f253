// Reading the mail that's sent in a scene.
import server/scenarios { Checkpoint, last_as_reply, wait }

pub fn mail_to(name: Str, since: Checkpoint) -> Text {
  wait(30s)
  sent = since.outgoing_calls("MAIL {name}@example.com")
  if sent.is_empty() { "" } else { copy last_as_reply(sent).body }
}

pub fn subjects_to(name: Str, since: Checkpoint) -> List<Text> {
  since.outgoing_calls("MAIL {name}@example.com").map(mail => Text(mail.header("subject")))
}

// Gives the first line of each mail, as in "ed: You have a place. Your workout is speed."
pub fn openings(since: Checkpoint) -> List<Text> {
  wait(1m)
  var found = List<Text>()
  for name in ["admin", "ann", "bo", "cy", "di", "ed", "flo"] {
    for mail in since.outgoing_calls("MAIL {name}@example.com") {
      opening = last_as_reply([mail]).body.lines()[0]
      expect opening.starts_with(mail.header("subject"))
      found.push("{name}: {opening}")
    }
  }

  found
}

// Gives each mail as in "ed: You have a place".
pub fn mail_to_squad(since: Checkpoint) -> List<Text> {
  wait(30s)
  ["ann", "bo", "cy", "di", "ed", "flo"].flat_map(
    name => subjects_to(name, since).map(subject => "{name}: {subject}")
  )
}
