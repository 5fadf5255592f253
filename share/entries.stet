// A sign-up as the page is sent it. The saved one is a `lanes.Swimmer`, and `board.entry_for`
// proves that these helpers agree with its own.
import ./stamps { SignUpId, Stamp }
import ./swimming { OtherChoice, Pace, Workout }

// `id` is the swimmer's. `workout` is the one that they have, or their first choice if they wait.
pub data Entry {
  key id: Text,
  name: Text,
  pace: Pace,
  workout: Workout,
  other: OtherChoice?,
  stamp: Stamp,
  is_mine: Bool,
}

// A swimmer's first choice of workout, and any second.
pub data Wishes { first: Workout, second: Workout? }

pub fn Entry.sign_up_id(self) -> SignUpId { SignUpId { swimmer_id: @id, number: @stamp.number } }

pub fn Entry.is_in_second(self) -> Bool { @other is some(:first(_)) }

// What they chose, whichever workout they've been given.
pub fn Entry.wishes(self) -> Wishes {
  match @other {
    none => Wishes { first: @workout, second: none }
    some(:second(second)) => Wishes { first: @workout, second }
    some(:first(first)) => Wishes { first, second: @workout }
  }
}
