// What a trainer asks of learners: a full day's weight on each rung, and a share of whole kernels.
import json { Json }

// This is several times what anyone shells in a day, so it only stops a slip of the finger.
pub const max_grams = 100_000
pub const max_rungs = 30

// Times are in minutes.
pub const quarter_hour = 15
pub const shortest_full_day = 60
pub const longest_full_day = 720

// Whatever was saved before there were times is read as this long, so it can never change.
pub const eight_hours = 480

// A form shows the message that follows each `where`.
pub type Target = Int where 1 <= it <= max_grams, "Enter a target from 1 to 100,000 grams."
pub type Percent = Int where 1 <= it <= 100, "Enter a share from 1 to 100 percent."

pub type FullDay = Int
  where shortest_full_day <= it <= longest_full_day and it % quarter_hour == 0,
    "A full day is 1 to 12 hours, in quarter hours."

// Rungs are counted from 1, as people say them.
pub type Rung = Int where 1 <= it <= max_rungs

// How long someone worked. The server also checks that it fits in that day's full day.
pub type Minutes = Int
  where quarter_hour <= it <= longest_full_day and it % quarter_hour == 0,
    "Give the time in quarter hours, from 15 minutes up to the full day."

pub type Targets = List<Target>
  where 1 <= it.size <= max_rungs and is_rising(it),
    "Give 1 to 30 rungs, each heavier than the one before."

pub data Ladder { targets: Targets, whole_percent: Percent, full_day: FullDay = eight_hours }

// Everyone may read the whole of a ladder.
pub Ladder is Json

pub fn is_rising(targets: [Target]) -> Bool {
  for i in 1..targets.size {
    if targets[i] <= targets[i - 1] { return false }
  }

  true
}

pub fn Ladder.top(self) -> Rung { @targets.size }

// A rung that has been taken off the ladder counts as the top one.
pub fn Ladder.target(self, rung: Rung) -> Target { @targets[min(rung, @top()) - 1] }

// The rung's weight for this much of a full day, rounded up to a whole gram.
pub fn Ladder.day_target(self, rung: Rung, minutes: Minutes) -> Int {
  claim (result - 1) * @full_day < @target(rung) * minutes <= result * @full_day

  (@target(rung) * minutes).ceil_div(@full_day)
}

// This is here since the server's refusals write times too.
pub fn time_text(minutes: Int) -> Text {
  if minutes < 60 { return "{minutes} min" }
  if minutes % 60 == 0 { "{minutes / 60} h" } else { "{minutes / 60} h {minutes % 60} min" }
}

expect [45, 60, 225].map(time_text) == ["45 min", "1 h", "3 h 45 min"]
expect Targets.of([1_000, 1_500]) is not none
expect Targets.of([]) is none
expect Targets.of([1_000, each(999, 1_000)]) is none
expect Ladder { targets: [1_000, 1_500], whole_percent: 80 }.target(each(2, 3)) == 1_500
