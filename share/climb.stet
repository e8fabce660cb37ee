// How a learner moves on the ladder. Nothing here is saved: a learner's place is worked out from
// their days each time, so that a correction to any of them takes effect.
import json { Json }
import time { Date }
import ./ladder { Ladder, max_grams, Percent, Rung, Target }

pub const days_to_rise = 3
pub const days_to_ease = 2

pub type Grams = Int where 0 <= it <= max_grams, "Enter whole grams, from 0 to 100,000."

pub data Weights { whole: Grams, broken: Grams } where whole + broken > 0

pub Weights is Json

pub fn Weights.total(self) -> Int { @whole + @broken }

// A day is `slow` if it's careful enough but short of the weight. Breakage comes first, so a day
// that misses both targets is `broken`.
pub type Verdict = met | slow | broken

pub table Verdict.label(self) -> Str {
  :met    => "Met both"
  :slow   => "Careful but slow"
  :broken => "Too many broken"
}

pub fn judge(weights: Weights, target: Target, whole_percent: Percent) -> Verdict {
  spec total = weights.whole + weights.broken
  spec has_too_much_breakage = 100 * weights.broken > (100 - whole_percent) * total
  claim (result is :broken) == has_too_much_breakage
  claim (result is :met) == (not has_too_much_breakage and total >= target)

  if weights.whole * 100 < whole_percent * weights.total() { return :broken }
  if weights.total() >= target { :met } else { :slow }
}

// A learner's rung, and how many of their latest days on it were in a row of each kind. The runs
// only reach their limits at the ends of the ladder, where there's nowhere to move to.
pub data Standing { rung: Rung = 1, good_run: Int = 0, broken_run: Int = 0 }
  where 0 <= good_run <= days_to_rise and 0 <= broken_run <= days_to_ease

// Someone whose rung has been taken off the ladder stands on the top one.
pub fn Standing.on(self, ladder: Ladder) -> Standing {
  Standing { ..self, rung: min(@rung, ladder.top()) }
}

fn Standing.after(self, verdict: Verdict, top: Rung) -> Standing {
  good_run = if verdict is :met { min(@good_run + 1, days_to_rise) } else { 0 }
  broken_run = if verdict is :broken { min(@broken_run + 1, days_to_ease) } else { 0 }
  if good_run == days_to_rise and @rung < top { return Standing { rung: @rung + 1 } }
  if broken_run == days_to_ease and @rung > 1 { return Standing { rung: @rung - 1 } }
  Standing { rung: @rung, good_run, broken_run }
}

// A weighed day, with what was asked of the learner, and where it left them.
pub data JudgedDay {
  key date: Date,
  weights: Weights,
  rung: Rung,
  top: Rung,
  target: Target,
  whole_percent: Percent,
  verdict: Verdict,
  after: Standing,
}

pub type Move = up | hold | down

pub fn JudgedDay.move(self) -> Move {
  claim (result is :up) == (@after.rung > @rung) and (result is :down) == (@after.rung < @rung)

  if @after.rung == @rung { return :hold }
  if @after.rung > @rung { :up } else { :down }
}

pub fn Standing.work_day(self, date: Date, weights: Weights, ladder: Ladder) -> JudgedDay {
  start = @on(ladder)
  (top, target, whole_percent) = (ladder.top(), ladder.target(start.rung), ladder.whole_percent)
  verdict = judge(weights, target, whole_percent)
  after = start.after(verdict, top)
  JudgedDay { date, weights, rung: start.rung, top, target, whole_percent, verdict, after }
}

// A learner's weighed days, oldest first.
pub type Climb { pub readonly days: List<JudgedDay> = [] }
  // No day counts twice, or out of its turn.
  claim every j in 0..@days.size {
    every i in 0..j { @days[i].date < @days[j].date }
  }
  claim every i in 0..@days.size { moves_by_the_rules(@days, i) }
  claim every i in 0..@days.size { does_no_harm(@days, i) }
  claim every i in 0..@days.size { has_right_runs(@days, i) }

pub fn Climb.new() -> Climb {
  claim result.days.is_empty()

  Climb {}
}

pub fn Climb.standing(self) -> Standing { @days.last()?.after else Standing {} }

// Where the learner stood on the morning of `date`.
pub fn Climb.standing_before(self, date: Date) -> Standing {
  claim if @days.all(day => day.date >= date) { result == Standing { rung: 1 } }
  claim every i in 0..@days.size {
    if @days[i].date < date and (i + 1 == @days.size or @days[i + 1].date >= date) {
      result == @days[i].after
    }
  }

  @days.last_where(day => day.date < date)?.after else Standing {}
}

// Adds the learner's next day. It has no weights if they were absent.
pub fn Climb.add(edit self, date: Date, weights: Weights?, ladder: Ladder) {
  proved require every day in @days { day.date < date }
  claim if weights is none { identical(self, old self) }
  claim if weights is some(weighed) {
    @days.size == (old @days).size + 1
      and @days[..@days.size - 1] == old @days
      and @days[@days.size - 1].date == date
      and is_judged_by(@days[@days.size - 1], weighed, ladder)
  }

  weighed = weights else return
  @days.push(@standing().work_day(date, weighed, ladder))
}

// ## The rules, as the brief gives them
// These look back over the days, where the code above keeps counts.

pub spec fn is_judged_by(day: JudgedDay, weights: Weights, ladder: Ladder) -> Bool {
  day.weights == weights
    and day.top == ladder.targets.size
    and day.rung <= day.top
    and day.target == ladder.targets[day.rung - 1]
    and day.whole_percent == ladder.whole_percent
    and day.verdict == judge(weights, day.target, day.whole_percent)
}

// Whether there's a day `i`, and it had this verdict, and hasn't been used up by a move.
spec fn counts_as(days: [JudgedDay], i: Int, verdict: Verdict) -> Bool {
  0 <= i < days.size and days[i].verdict == verdict and days[i].after.rung == days[i].rung
}

spec fn moves_by_the_rules(days: [JudgedDay], i: Int) -> Bool {
  day = days[i]
  is_third_good =
    day.verdict is :met and counts_as(days, i - 1, :met) and counts_as(days, i - 2, :met)
  is_second_broken = day.verdict is :broken and counts_as(days, i - 1, :broken)
  step = if is_third_good and day.rung < day.top {
    1
  } else if is_second_broken and day.rung > 1 {
    -1
  } else {
    0
  }

  start = if i == 0 { 1 } else { min(days[i - 1].after.rung, day.top) }
  day.rung == start and day.after.rung == start + step
}

// Nobody is asked for more speed within three days of breaking too many kernels, and nobody loses a
// rung on a day when they took care, however slow it was.
spec fn does_no_harm(days: [JudgedDay], i: Int) -> Bool {
  day = days[i]
  is_rushed = day.after.rung > day.rung
    and not (i >= 2 and took_care(days[i - 2]) and took_care(days[i - 1]) and took_care(day))
  is_punished = day.after.rung < day.rung and took_care(day)
  not is_rushed and not is_punished and (day.verdict is :broken) != took_care(day)
}

spec fn took_care(day: JudgedDay) -> Bool {
  100 * day.weights.whole >= day.whole_percent * (day.weights.whole + day.weights.broken)
}

// The runs that a learner is shown are those in their days.
spec fn has_right_runs(days: [JudgedDay], i: Int) -> Bool {
  days[i].after.good_run == run_to(days, i, :met)
    and days[i].after.broken_run == min(run_to(days, i, :broken), 2)
}

spec fn run_to(days: [JudgedDay], i: Int, verdict: Verdict) -> Int {
  if not counts_as(days, i, verdict) { return 0 }
  if not counts_as(days, i - 1, verdict) { return 1 }
  if counts_as(days, i - 2, verdict) { 3 } else { 2 }
}
