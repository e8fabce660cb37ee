const three_rungs = Ladder { targets: [1_000, 1_500, 2_000], whole_percent: 80 }
const first_day = time.date(Moment.epoch())

// Each letter is a day: Good, Slow, Broken or Absent. A small letter is such a day of one hour.
fn add_days(edit climb: Climb, letters: Str, ladder: Ladder) {
  for letter in letters.bytes {
    weights: Weights? = match letter {
      'G' => Weights { whole: 2_000, broken: 0 }
      'S' => Weights { whole: 500, broken: 0 }
      'B' => Weights { whole: 2_000, broken: 2_000 }
      'g' => Weights { whole: 2_000, broken: 0, minutes: 60 }
      's' => Weights { whole: 1, broken: 0, minutes: 60 }
      'b' => Weights { whole: 2_000, broken: 2_000, minutes: 60 }
      else => none
    }

    climb.add(first_day.plus_days(climb.days.size) else panic("that's a date"), weights, ladder)
  }
}

fn rung_after(letters: Str) -> Rung {
  var climb = Climb()
  add_days(edit climb, letters, three_rungs)
  climb.standing().rung
}

test "reaching a target exactly meets it, and a gram less doesn't" {
  expect judge(Weights { whole: 800, broken: 200 }, 1, three_rungs) is :met
  expect judge(Weights { whole: 800, broken: 199 }, 1, three_rungs) is :slow
  expect judge(Weights { whole: 799, broken: 201 }, 1, three_rungs) is :broken
  expect judge(Weights { whole: 0, broken: 1 }, 1, three_rungs) is :broken
}

// Returns the verdict and the target of someone on rung 1, where a full day is 7 hours.
fn in_seven_hour_day(whole: Grams, broken: Grams, minutes: Minutes) -> (Verdict, Int) {
  ladder = Ladder { ..three_rungs, full_day: 420 }
  day = Standing {}.work_day(first_day, Weights { whole, broken, minutes }, ladder)
  (day.verdict, day.target)
}

test in_seven_hour_day {
  850, 150, 420 => (:met, 1_000)
  600, 115, 300 => (:met, 715)
  600, 114, 300 => (:slow, 715)
  450, 50, 210  => (:met, 500)
  450, 50, 195  => (:too_short, 465)
  1, 0, 195     => (:too_short, 465)
  30, 10, 15    => (:broken, 36)
}

test "three good days in a row raise a learner, and then the count starts again" {
  expect rung_after(each("", "GG", "GGSG", "GGBG")) == 1
  expect rung_after(each("GGG", "GGGGG")) == 2
  expect rung_after(each("GGGGGG", "GGGGGGGGG")) == 3
}

test "two broken days in a row lower a learner, and then the count starts again" {
  expect rung_after("GGGGGG" + each("B", "BSB", "BGB", "SSSS")) == 3
  expect rung_after("GGGGGG" + each("BB", "BBB")) == 2
  expect rung_after("GGGGGG" + each("BBBB", "BBBBBB")) == 1
}

test "absent days neither count toward a run nor break it" {
  expect rung_after("GGAAA") == 1
  expect rung_after("GAGAAG") == 2
  expect rung_after("GGGBAA") == 2
  expect rung_after("GGGBAB") == 1
}

test "breakage ends a good run and eases a learner down, however short the day" {
  expect rung_after("GGbG") == 1
  expect rung_after("GGG" + each("bb", "Bb", "bB", "Bgb")) == 1
}

type Letter = good | slow | broken | short_good | short_slow | short_broken
data Worked { letter: Letter, has_one_rung: Bool }

test "a day that's too short to count is like an absence, whatever the ladder does" (
  days: List<Worked>,
) {
  var with_short = Climb(), with_absent = Climb()
  add_days(edit with_short, "GGGGG", three_rungs)
  add_days(edit with_absent, "GGGGG", three_rungs)
  for Worked { letter, has_one_rung } in days {
    ladder = if has_one_rung { Ladder { ..three_rungs, targets: [1_000] } } else { three_rungs }
    at = Int(letter)
    add_days(edit with_short, "GSBgsb"[at..at + 1], ladder)
    add_days(edit with_absent, "GSBAAb"[at..at + 1], ladder)
    expect with_short.standing() == with_absent.standing()
  }
}

test "a day that's too short neither moves a learner nor costs a rung that's off the ladder" {
  var climb = Climb()
  add_days(edit climb, "GGGGGG", three_rungs)
  add_days(edit climb, "g", Ladder { targets: [800, 1_200], whole_percent: 80 })
  day = climb.days.last() else panic("it was weighed")
  expect (day.rung, day.target, day.next_rung()) == (2, 150, 2) and day.move() is :hold
  expect climb.standing().rung == 3
}

test "when the ladder is shortened, a learner stands on its top" {
  var climb = Climb()
  add_days(edit climb, "GGGGGG", three_rungs)
  add_days(edit climb, "S", Ladder { targets: [900, 1_200], whole_percent: 80 })
  expect climb.standing().rung == 2 and climb.days.last()?.target == 1_200
}

test "a run on the top rung counts toward a rung that's added" {
  var climb = Climb()
  add_days(edit climb, "GGGG", Ladder { targets: [1_000], whole_percent: 80 })
  add_days(edit climb, "G", three_rungs)
  expect climb.standing() == Standing { rung: 2 }
}
