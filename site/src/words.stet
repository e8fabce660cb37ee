// How the screens write weights, shares and entries.
import locale
import ../../share/climb { Weights }
import ../../share/ladder { time_text }
import ../../share/marks { Mark }

pub fn grams(amount: Int) -> Text { "{locale.number(amount)} g" }

// A share in tenths of a percent. It's rounded down, so that a miss never looks like a pass.
pub fn whole_tenths(whole: Int, broken: Int) -> Int {
  require whole >= 0 and broken >= 0 and whole + broken > 0
  claim every asked in 1..=100 {
    (result >= 10 * asked) == (100 * whole >= asked * (whole + broken))
  }

  whole * 1_000 / (whole + broken)
}

// A total of several days can be 0 g, which has no share.
pub fn whole_tenths_if_any(whole: Int, broken: Int) -> Int? {
  if whole + broken > 0 { whole_tenths(whole, broken) } else { none }
}

pub fn percent(tenths: Int) -> Text { "{locale.number(F64(tenths) / 10.0)}%" }

// A day's target, with its time unless that's the full day.
pub fn target_in(target: Int, minutes: Int, full_day: Int) -> Text {
  if minutes == full_day { grams(target) } else { "{grams(target)} in {time_text(minutes)}" }
}

pub fn total_and_share(weights: Weights) -> Text {
  "{grams(weights.total())}, {percent(whole_tenths(weights.whole, weights.broken))} whole"
}

pub fn describe(mark: Mark) -> Text {
  match mark {
    :weighed(weights) => "{grams(weights.whole)} whole, {grams(weights.broken)} broken, in {time_text(weights.minutes)}"
    :absent => "absent"
    :blank => "not recorded"
  }
}

expect whole_tenths(7_999, 2_001) == 799
