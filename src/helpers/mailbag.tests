// Reading the mail that's sent in a scene.
import server/scenarios { Checkpoint, last_as_reply, wait }

// `to` is the address up to its @, which is what a scene calls that person.
pub data Letter { to: Text, subject: Text, body: Text }

// Mail to anyone, in the order that it was sent.
pub data Mailbag { letters: List<Letter> }

// Gives all that's been sent since the checkpoint, and doesn't move the clock.
pub fn mail_so_far(since: Checkpoint) -> Mailbag {
  letters = since.outgoing_calls("MAIL").map(call => Letter {
    to: call.text.strip_prefix("MAIL ")?.cut('@').0 else panic("not a mail"),
    subject: call.header("subject"),
    body: last_as_reply([call]).body,
  })

  Mailbag { letters }
}

// Moves the clock on by `delay` first, so that what's queued has time to go out.
pub fn mail_after(delay: Duration, since: Checkpoint) -> Mailbag {
  wait(delay)
  mail_so_far(since)
}

pub fn Mailbag.to(self, name: Str) -> Mailbag {
  Mailbag { letters: @letters.filter(letter => letter.to == name) }
}

pub fn Mailbag.is_empty(self) -> Bool { @letters.is_empty() }
pub fn Mailbag.subjects(self) -> List<Text> { @letters.map(letter => letter.subject) }
pub fn Mailbag.last_body(self) -> Text { @letters.last()?.body else panic("no mail was sent") }

// Gives each mail's first line, in order of name, as in "ed: You have a place. Your workout is
// speed." It fails the test unless that line begins with the subject.
pub fn Mailbag.openings(self) -> List<Text> {
  var found = List<Text>()
  for letter in @letters.sorted_by(it => it.to) {
    opening = letter.body.lines()[0]
    expect opening.starts_with("{letter.subject}.")
    found.push("{letter.to}: {opening}")
  }

  found
}
