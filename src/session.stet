// A training session, as the coach plans it and as it's saved.
import time
import ../share/stamps { Stamp }
import ../share/swimming { Workout }
import ./sheet { Sheet }

// A form shows the message that follows each `where`.
pub type Title = Text
  where not it.is_blank() and it.char_count() <= 60, "Enter a title of up to 60 characters."

pub type PoolName = Text
  where not it.is_blank() and it.char_count() <= 60, "Name the pool, in up to 60 characters."

pub type Minutes = Int where 15 <= it <= 240, "Choose from 15 to 240 minutes."
pub type MainSet = Text where it.char_count() <= 500, "Keep the set to 500 characters."

// A workout that swimmers may choose, and what it will be on the day.
pub data Offer { key workout: Workout, main_set: MainSet = "" }

pub type Offers = List<Offer>
  where it.size >= 1 and it.all(a => it.count(b => b.workout == a.workout) == 1),
    "Offer at least one workout, and each only once."

// `date` and `start` are as the pool's own calendar and clock show them.
pub data Plan {
  title: Title,
  pool: PoolName,
  date: time.Date,
  start: time.TimeOfDay,
  minutes: Minutes,
  offers: Offers,
}

pub fn Plan.has_workout(self, workout: Workout) -> Bool {
  @offers.any(offer => offer.workout == workout)
}

// `starts` is the plan's date and start in `zone`, which is the pool's time zone.
pub data Session {
  plan: Plan,
  zone: Text,
  starts: Moment,
  sheet: Sheet,
  is_canceled: Bool = false,
  last_number: Int = 0,  // the number in the newest sign-up's stamp, even if that has ended
}

pub fn Session.new_stamp(edit self) -> Stamp {
  @last_number += 1
  Stamp { number: @last_number }
}

pub type Stage = open | started | canceled

pub fn Session.stage(self, now: Moment) -> Stage {
  if @is_canceled { :canceled } else if now < @starts { :open } else { :started }
}

pub fn Session.ends(self) -> Moment { @starts + 1m * @plan.minutes }
