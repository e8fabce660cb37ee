// How a learner moves on the ladder. Nothing here is saved: a learner's place is worked out from
// their days each time, so that a correction to any of them takes effect.
import json { Json }
import time { Date }
import ./ladder { eight_hours, FullDay, Ladder, max_grams, Minutes, Percent, Rung, Target }

pub const first_rung = 1
pub const days_to_rise = 3
pub const days_to_ease = 2

pub type Grams = Int where 0 <= it <= max_grams, "Enter whole grams, from 0 to 100,000."

// What was shelled in a day, and how long that took.
pub data Weights { whole: Grams, broken: Grams, minutes: Minutes = eight_hours }
  where whole + broken > 0

pub Weights is Json

pub fn Weights.total(self) -> Int { @whole + @broken }

// A day is `slow` if it's careful enough but short of the weight. Breakage comes first, so a day
// that misses both targets is `broken`, and only a careful day can be `too_short`.
pub type Verdict = met | slow | broken | too_short

pub table Verdict.label(self) -> Str {
  :met       => "Met both"
  :slow      => "Careful but slow"
  :broken    => "Too many broken"
  :too_short => "Too short to count"
}

pub fn judge(weights: Weights, rung: Rung, ladder: Ladder) -> Verdict {
  spec total = weights.whole + weights.broken
  spec has_too_much_breakage = 100 * weights.broken > (100 - ladder.whole_percent) * total
  spec is_half_a_day = weights.minutes >= ladder.full_day - weights.minutes
  spec keeps_pace = total * ladder.full_day >= ladder.target(rung) * weights.minutes
  claim (result is :broken) == has_too_much_breakage
  claim (result is :too_short) == (not has_too_much_breakage and not is_half_a_day)
  claim (result is :met) == (not has_too_much_breakage and is_half_a_day and keeps_pace)

  if weights.whole * 100 < ladder.whole_percent * weights.total() { return :broken }
  if 2 * weights.minutes < ladder.full_day { return :too_short }
  if weights.total() >= ladder.day_target(rung, weights.minutes) { :met } else { :slow }
}

// A learner's rung, and how many of their latest days on it were in a row of each kind. The runs
// only reach their limits at the ends of the ladder, where there's nowhere to move to.
pub data Standing { rung: Rung = first_rung, good_run: Int = 0, broken_run: Int = 0 }
  where 0 <= good_run <= days_to_rise and 0 <= broken_run <= days_to_ease

// Someone whose rung has been taken off the ladder stands on the top one.
pub fn Standing.on(self, ladder: Ladder) -> Standing {
  Standing { ..self, rung: min(@rung, ladder.top()) }
}

// Where a learner stands on a day's ladder, before that day is weighed. Its standing has been put
// `on` that ladder, so it's the rung to show, and is never above the top.
pub data Place { ladder: Ladder, standing: Standing }

pub fn Place.target(self) -> Target { @ladder.target(@standing.rung) }

pub fn Place.is_on_top(self) -> Bool { @standing.rung == @ladder.top() }

fn Standing.after(self, verdict: Verdict, top: Rung) -> Standing {
  good_run = if verdict is :met { min(@good_run + 1, days_to_rise) } else { 0 }
  broken_run = if verdict is :broken { min(@broken_run + 1, days_to_ease) } else { 0 }
  if good_run == days_to_rise and @rung < top { return Standing { rung: @rung + 1 } }
  if broken_run == days_to_ease and @rung > 1 { return Standing { rung: @rung - 1 } }
  Standing { rung: @rung, good_run, broken_run }
}

// A weighed day, with what was asked of the learner, and where it left them. `target` is for the
// time that they worked, and `full_target` is their rung's weight.
pub data JudgedDay {
  key date: Date,
  weights: Weights,
  rung: Rung,
  top: Rung,
  target: Int,
  full_target: Target,
  full_day: FullDay,
  whole_percent: Percent,
  verdict: Verdict,
  after: Standing,
}

pub fn JudgedDay.is_short(self) -> Bool { @weights.minutes < @full_day }

// `after` can be above the top, if a day was too short to count while their rung was off the
// ladder.
pub fn JudgedDay.next_rung(self) -> Rung { min(@after.rung, @top) }

pub type Move = up | hold | down

pub fn JudgedDay.move(self) -> Move {
  claim (result is :up) == (@after.rung > @rung and @top > @rung)
  claim (result is :down) == (@after.rung < @rung or @top < @rung)

  if @next_rung() == @rung { return :hold }
  if @next_rung() > @rung { :up } else { :down }
}

pub fn Standing.work_day(self, date: Date, weights: Weights, ladder: Ladder) -> JudgedDay {
  start = @on(ladder)
  verdict = judge(weights, start.rung, ladder)
  JudgedDay {
    date,
    weights,
    rung: start.rung,
    top: ladder.top(),
    target: ladder.day_target(start.rung, weights.minutes),
    full_target: ladder.target(start.rung),
    full_day: ladder.full_day,
    whole_percent: ladder.whole_percent,
    verdict,

    // Like an absence, a day that's too short doesn't even cost a rung that's off the ladder.
    after: if verdict is :too_short { self } else { start.after(verdict, ladder.top()) },
  }
}

// A learner's weighed days, oldest first.
pub type Climb { pub readonly days: List<JudgedDay> = [] }
  // No day counts twice, or out of its turn.
  claim every j in 0..@days.size {
    every i in 0..j { @days[i].date < @days[j].date }
  }
  claim every day in @days { took_care(day) or is_not_excused(day) }
  // The rules only look at the days that count, so the others might as well be absences.
  claim every i in 0..counted(@days).size { moves_by_the_rules(counted(@days), i) }
  claim every i in 0..counted(@days).size { does_no_harm(counted(@days), i) }
  claim every i in 0..counted(@days).size { has_right_runs(counted(@days), i) }
  claim every i in 0..@days.size {
    if not counts(@days[i]) { changes_nothing(@days, i) }
  }
  claim left_at(@days) == left_at(counted(@days))

pub fn Climb.new() -> Climb {
  claim result.days.is_empty()

  Climb {}
}

pub fn Climb.standing(self) -> Standing { @days.last()?.after else Standing {} }

// Where the learner's earlier days left them on the morning of `date`. That can be above the top of
// a ladder that has been shortened, since they keep their rung until their next day that counts.
pub fn Climb.standing_before(self, date: Date) -> Standing {
  claim if @days.all(day => day.date >= date) { result == Standing { rung: 1 } }
  claim every i in 0..@days.size {
    if @days[i].date < date and (i + 1 == @days.size or @days[i + 1].date >= date) {
      result == @days[i].after
    }
  }

  @days.last_where(day => day.date < date)?.after else Standing {}
}

// Adds the learner's next day. It has no weights if they were absent.
pub fn Climb.add(edit self, date: Date, weights: Weights?, ladder: Ladder) {
  proved require every day in @days { day.date < date }
  claim if weights is none { identical(self, old self) }
  claim if weights is some(weighed) {
    @days.size == (old @days).size + 1
      and @days[..@days.size - 1] == old @days
      and @days[@days.size - 1].date == date
      and is_judged_by(@days[@days.size - 1], weighed, ladder)
  }

  weighed = weights else return
  @days.push(@standing().work_day(date, weighed, ladder))
}

// ## The rules, as NOTES.md gives them
// These look back over the days, where the code above keeps counts.

pub spec fn is_judged_by(day: JudgedDay, weights: Weights, ladder: Ladder) -> Bool {
  day.weights == weights
    and day.top == ladder.targets.size
    and day.rung <= day.top
    and day.full_target == ladder.targets[day.rung - 1]
    and day.full_day == ladder.full_day
    and day.target == ladder.day_target(day.rung, weights.minutes)
    and day.whole_percent == ladder.whole_percent
    and day.verdict == judge(weights, day.rung, ladder)
}

// Only a careful day of less than half the full day doesn't count.
spec fn counts(day: JudgedDay) -> Bool { not took_care(day) or lasted_half_a_day(day) }

spec fn counted(days: [JudgedDay]) -> List<JudgedDay> { days.filter(day => counts(day)) }

spec fn left_at(days: [JudgedDay]) -> Standing { days.last()?.after else Standing { rung: 1 } }

spec fn changes_nothing(days: [JudgedDay], i: Int) -> Bool {
  day = days[i]
  day.after == left_at(days[..i]) and day.rung == min(day.after.rung, day.top)
}

// Whether there's a day `i`, and it had this verdict, and hasn't been used up by a move.
spec fn counts_as(days: [JudgedDay], i: Int, verdict: Verdict) -> Bool {
  0 <= i < days.size and days[i].verdict == verdict and days[i].after.rung == days[i].rung
}

spec fn moves_by_the_rules(days: [JudgedDay], i: Int) -> Bool {
  day = days[i]
  is_third_good =
    day.verdict is :met and counts_as(days, i - 1, :met) and counts_as(days, i - 2, :met)
  is_second_broken = day.verdict is :broken and counts_as(days, i - 1, :broken)
  step = if is_third_good and day.rung < day.top {
    1
  } else if is_second_broken and day.rung > 1 {
    -1
  } else {
    0
  }

  start = if i == 0 { 1 } else { min(days[i - 1].after.rung, day.top) }
  day.rung == start and day.after.rung == start + step
}

// Nobody is asked for more speed without three days of keeping up, with care, for at least half the
// day. Nobody loses a rung on a day when they took care, however slow it was.
spec fn does_no_harm(days: [JudgedDay], i: Int) -> Bool {
  day = days[i]
  is_rushed = day.after.rung > day.rung
    and not (i >= 2 and was_good(days[i - 2]) and was_good(days[i - 1]) and was_good(day))
  is_punished = day.after.rung < day.rung and took_care(day)
  not is_rushed
    and not is_punished
    and (day.verdict is :broken) != took_care(day)
    and (day.verdict is :met) == was_good(day)
}

// However short the day, breakage ends a good run, and either eases the learner down or warns them.
spec fn is_not_excused(day: JudgedDay) -> Bool {
  day.after.good_run == 0 and (day.after.rung < day.rung or day.after.broken_run > 0)
}

spec fn took_care(day: JudgedDay) -> Bool {
  100 * day.weights.whole >= day.whole_percent * (day.weights.whole + day.weights.broken)
}

spec fn lasted_half_a_day(day: JudgedDay) -> Bool { 2 * day.weights.minutes >= day.full_day }

spec fn was_good(day: JudgedDay) -> Bool {
  total = day.weights.whole + day.weights.broken
  took_care(day)
    and lasted_half_a_day(day)
    and total * day.full_day >= day.full_target * day.weights.minutes
}

// The runs that a learner is shown are those in their days.
spec fn has_right_runs(days: [JudgedDay], i: Int) -> Bool {
  days[i].after.good_run == run_to(days, i, :met)
    and days[i].after.broken_run == min(run_to(days, i, :broken), 2)
}

spec fn run_to(days: [JudgedDay], i: Int, verdict: Verdict) -> Int {
  if not counts_as(days, i, verdict) { return 0 }
  if not counts_as(days, i - 1, verdict) { return 1 }
  if counts_as(days, i - 2, verdict) { 3 } else { 2 }
}
