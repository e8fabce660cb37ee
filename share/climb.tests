const three_rungs = Ladder { targets: [1_000, 1_500, 2_000], whole_percent: 80 }
const first_day = time.date(Moment.epoch())

// Each letter is a day: Good, Slow, Broken or Absent.
fn add_days(edit climb: Climb, letters: Str, ladder: Ladder) {
  for letter in letters.bytes {
    weights: Weights? = match letter {
      'G' => Weights { whole: 2_000, broken: 0 }
      'S' => Weights { whole: 500, broken: 0 }
      'B' => Weights { whole: 2_000, broken: 2_000 }
      else => none
    }

    climb.add(first_day.plus_days(climb.days.size) else panic("that's a date"), weights, ladder)
  }
}

fn rung_after(letters: Str) -> Rung {
  var climb = Climb()
  add_days(edit climb, letters, three_rungs)
  climb.standing().rung
}

test "reaching a target exactly meets it, and a gram less doesn't" {
  expect judge(Weights { whole: 800, broken: 200 }, 1_000, 80) is :met
  expect judge(Weights { whole: 800, broken: 199 }, 1_000, 80) is :slow
  expect judge(Weights { whole: 799, broken: 201 }, 1_000, 80) is :broken
  expect judge(Weights { whole: 0, broken: 1 }, 1_000, 80) is :broken
}

test "three good days in a row raise a learner, and then the count starts again" {
  expect rung_after(each("", "GG", "GGSG", "GGBG")) == 1
  expect rung_after(each("GGG", "GGGGG")) == 2
  expect rung_after(each("GGGGGG", "GGGGGGGGG")) == 3
}

test "two broken days in a row lower a learner, and then the count starts again" {
  expect rung_after("GGGGGG" + each("B", "BSB", "BGB", "SSSS")) == 3
  expect rung_after("GGGGGG" + each("BB", "BBB")) == 2
  expect rung_after("GGGGGG" + each("BBBB", "BBBBBB")) == 1
}

test "absent days neither count toward a run nor break it" {
  expect rung_after("GGAAA") == 1
  expect rung_after("GAGAAG") == 2
  expect rung_after("GGGBAA") == 2
  expect rung_after("GGGBAB") == 1
}

test "when the ladder is shortened, a learner stands on its top" {
  var climb = Climb()
  add_days(edit climb, "GGGGGG", three_rungs)
  add_days(edit climb, "S", Ladder { targets: [900, 1_200], whole_percent: 80 })
  expect climb.standing().rung == 2 and climb.days.last()?.target == 1_200
}

test "a run on the top rung counts toward a rung that's added" {
  var climb = Climb()
  add_days(edit climb, "GGGG", Ladder { targets: [1_000], whole_percent: 80 })
  add_days(edit climb, "G", three_rungs)
  expect climb.standing() == Standing { rung: 2 }
}
