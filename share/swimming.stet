// The sport's own terms, which both the server and the page use.

// A pace is the seconds that someone takes for 100 m, so a smaller one is faster.
pub type Pace = Int where 45 <= it <= 300

pub table Workout | label: Str {
  endurance       | "Endurance"
  threshold       | "Threshold"
  speed           | "Speed"
  technique       | "Technique"
}

// A form shows the message that follows each `where`.
pub type LaneCount = Int where 1 <= it <= 10, "Choose from 1 to 10 lanes."
pub type LaneSize = Int where 1 <= it <= 12, "Choose from 1 to 12 swimmers."
pub type PaceGap = Int where 0 <= it <= 60, "Choose a gap of 0 to 60 seconds."

// `gap` is how much slower than a lane's fastest swimmer its slowest may be.
pub data Limits { lanes: LaneCount, per_lane: LaneSize, gap: PaceGap }
