// How a press says which sign-up it was meant for, since it may arrive after that has gone.

// `number` tells a sign-up from any other that its swimmer has had for the session, and `revision`
// counts their own changes to it. One that was saved before there were stamps has the defaults.
pub data Stamp { number: Int = 0, revision: Int = 0 }

pub fn Stamp.revised(self) -> Stamp {
  claim result.number == @number and result.revision > @revision

  Stamp { ..self, revision: @revision + 1 }
}
