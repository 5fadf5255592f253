// How a press says which sign-up it was meant for, since it may arrive after that has gone.

// `number` tells a sign-up from any other that its swimmer has had for the session, and `revision`
// counts their own changes to it. One that was saved before there were stamps has the defaults.
pub data Stamp { number: Int = 0, revision: Int = 0 }

pub fn Stamp.revised(self) -> Stamp {
  claim result.number == @number and result.revision > @revision

  Stamp { ..self, revision: @revision + 1 }
}

// One sign-up on a session's sheet, however it's changed. `number` is its stamp's.
pub data SignUpId { swimmer_id: Text, number: Int }

pub SignUpId is Shown {
  fn text(self) -> Text { "{@swimmer_id}/{@number}" }
}

// so that it can be a field's value
pub SignUpId is FromText {
  misfit = "must be someone who is on the sheet"

  fn read(text: Str) -> SignUpId? {
    (swimmer_id, some(number)) = text.cut_last('/') else return none
    SignUpId { swimmer_id, number: try number.to_int() }
  }
}
