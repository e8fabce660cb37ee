// What a learner's card tells them about their next move. A move applies tomorrow at the earliest,
// so it always leads to a rung of tomorrow's ladder.
import ../../share/climb { days_to_rise, Place, Standing }
import ../../share/ladder { Ladder, Rung, Target }
import ./words { grams }

pub type Advice =
  | go_gently
  | may_fall(to: Goal)
  | may_rise(days_left: Int, to: Goal)
  | is_on_the_top
  | reaches_the_top
  | goes_no_higher

// How a move's new rung is named.
pub type Goal = weight(Target) | rung(Rung)

// Until today is recorded, the next move starts from today's place. If tomorrow's ladder is new,
// the weight can go the other way from the move, and then the rung is named.
pub fn until_recorded(today: Place, tomorrows_ladder: Ladder) -> Advice {
  rung = today.standing.rung
  if today.standing.broken_run > 0 {
    if rung == 1 { return :go_gently }
    lower = min(rung - 1, tomorrows_ladder.top())
    weight = tomorrows_ladder.target(lower)
    return :may_fall(if weight < today.target() { :weight(weight) } else { :rung(lower) })
  }

  has_rung_above_tomorrow = rung < tomorrows_ladder.top()
  match (today.is_on_top(), has_rung_above_tomorrow) {
    (true, _) => :is_on_the_top
    (false, false) => :goes_no_higher
    (false, true) => {
      weight = tomorrows_ladder.target(rung + 1)
      goal: Goal = if weight > today.target() { :weight(weight) } else { :rung(rung + 1) }
      :may_rise(days_left(today.standing), goal)
    }
  }
}

// Once today is recorded, the next move starts from tomorrow's place, and stays on that ladder.
// Today's place only says how they came to be on its top.
pub fn once_recorded(today: Place, tomorrow: Place) -> Advice {
  rung = tomorrow.standing.rung
  if tomorrow.standing.broken_run > 0 {
    return if rung == 1 { :go_gently } else { :may_fall(:weight(tomorrow.ladder.target(rung - 1))) }
  }

  rose_today = rung > today.standing.rung
  match (tomorrow.is_on_top(), today.is_on_top(), rose_today) {
    (false, _, _) =>
      :may_rise(days_left(tomorrow.standing), :weight(tomorrow.ladder.target(rung + 1)))
    (true, true, _) => :is_on_the_top
    (true, false, true) => :reaches_the_top
    (true, false, false) => :goes_no_higher
  }
}

// A full run is kept on the top rung, and takes one more day to reach a rung that's added.
fn days_left(standing: Standing) -> Int { max(days_to_rise - standing.good_run, 1) }

pub fn Advice.text(self) -> Text {
  match self {
    :go_gently => "Go gently. Whole kernels matter more than the weight."
    :may_fall(:weight(target)) =>
      "Go gently. One more day with too many broken eases the target to {grams(target)}."
    :may_fall(:rung(rung)) =>
      "Go gently. One more day with too many broken moves you down to rung {rung}."
    :may_rise(days, :weight(target)) => "{good_days(days)} to move up to {grams(target)}."
    :may_rise(days, :rung(rung)) => "{good_days(days)} to move up to rung {rung}."
    :is_on_the_top => "This is the top of the ladder. Keep those kernels whole!"
    :reaches_the_top => "You reach the top of the ladder tomorrow. Keep those kernels whole!"
    :goes_no_higher => "Tomorrow's ladder goes no higher. Keep those kernels whole!"
  }
}

fn good_days(days: Int) -> Text {
  if days == days_to_rise { return "{days} good days in a row" }
  days.with_noun("more good day", "more good days")
}
