// The sport's own terms, which both the server and the page use.
import time

// A pace is the seconds that someone takes for 100 m, so a smaller one is faster.
pub type Pace = Int where 45 <= it <= 300

pub table Workout | label: Str {
  endurance       | "Endurance"
  threshold       | "Threshold"
  speed           | "Speed"
  technique       | "Technique"
}

// What a swimmer chose besides the workout that they're down for. If they're in their second
// choice, this is their first.
pub type OtherChoice = second(Workout) | first(Workout)

// A form shows the message that follows each `where`.
pub type LaneCount = Int where 1 <= it <= 10, "Choose from 1 to 10 lanes."
pub type LaneSize = Int where 1 <= it <= 12, "Choose from 1 to 12 swimmers."
pub type PaceGap = Int where 0 <= it <= 60, "Choose a gap of 0 to 60 seconds."

// `gap` is how much slower than a lane's fastest swimmer its slowest may be.
pub data Limits { lanes: LaneCount, per_lane: LaneSize, gap: PaceGap }

// Whether any one of these limits is lower, whatever has happened to the others.
pub fn Limits.tightens(self, earlier: Limits) -> Bool {
  @lanes < earlier.lanes or @per_lane < earlier.per_lane or @gap < earlier.gap
}

// Writes seconds as a stopwatch shows them, as in 1:05.
pub fn stopwatch(seconds: Int) -> Text { "{seconds / 60}:{(seconds % 60).zero_pad(2)}" }

pub type TrialSeconds = Int where 180 <= it <= 1200

// Someone's time for 400 m.
pub data TrialTime { seconds: TrialSeconds }

pub TrialTime is Shown {
  fn text(self) -> Text { stopwatch(@seconds) }
}

pub TrialTime is FromText {
  misfit = "must be minutes and seconds from 3:00 to 20:00, such as 6:40"

  // A phone's number pad has no colon, so a point or a comma will do.
  fn read(text: Str) -> TrialTime? {
    typed = text.trim().replace(".", ":").replace(",", ":")
    (before, some(after)) = typed.cut(':') else return none
    if before.size > 2 or after.size != 2 { return none }
    (minutes, seconds) = (try before.parse_digits(10), try after.parse_digits(10))
    if seconds >= 60 { return none }
    TrialTime { seconds: try TrialSeconds.of(minutes * 60 + seconds) }
  }
}

// This is to the nearest second, so that the gaps which people see are the ones that count.
pub fn TrialTime.pace(self) -> Pace {
  claim -1 <= 4 * result - @seconds <= 2

  (@seconds + 2) / 4
}

pub data Trial { swum_on: time.Date, clocked: TrialTime }

pub const trial_lasts_days = 90

pub fn Trial.is_recent_on(self, day: time.Date) -> Bool {
  time.days_between(@swum_on, day) <= trial_lasts_days
}
