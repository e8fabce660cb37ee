import test_tabs { css }
import server/scenarios
import ../share/marks { Mark }
import ./helpers {
  added, as_trainer, broken_day, day, good_day, play, put_down, put_down_past, set_ladder,
  three_rungs, usual_workshop, weighed, Workshop,
}
import ./people

test "a new trainer is shown what's left to set up" with scenarios, test_tabs {
  play(() => {
    expect as_trainer().open_tab("/").texts(css("li .badge")) == ["To do", "To do"]
    set_ladder(three_rungs)
    expect as_trainer().open_tab("/").texts(css("li .badge")) == ["Done", "To do"]
  })
}

test "the overview adds up the last seven days of those in training" with scenarios, test_tabs {
  play(() => {
    Workshop { trainer, asha_id, .. } = usual_workshop()
    (bo, cy, di) = (added("Bo").1, added("Cy").1, added("Di").1)

    // Asha's first day is just outside the week, and today's raises her from tomorrow.
    for offset in [-7, -6, 0] { put_down(trainer, asha_id, day(offset), good_day()) }
    put_down_past(bo, [good_day(), good_day(), good_day(), weighed(300, 200)])
    put_down(trainer, cy, day(0), :absent)
    for mark in [good_day(), :blank] { put_down(trainer, bo, day(0), mark) }
    put_down(trainer, di, day(0), good_day())
    trainer.send(Server.people.set_left(di, true))

    tab = trainer.open_tab("/")
    expect tab.texts(css(".stats dd")) == ["2 of 3", "10.5 kg", "88.5%"]
    expect tab.texts(css(".rungs li"))
      == ["Rung 3 2,000 g", "Rung 2 1,500 g 1 learner", "Rung 1 1,000 g 2 learners"]
    expect tab.texts(css("tbody tr"))
      == ["A Asha 1 1,000 g 4,000 g 90%", "B Bo 2 1,500 g 6,500 g 87.6%", "C Cy 1 1,000 g 0 g –"]
    expect tab.count(css(".recent .success")) == 6
    expect tab.attribute(css(".recent .danger"), "aria-label") == "Feb 28: Too many broken"
  })
}

test "a week with no weighing has no whole share, though an earlier day is among the latest"
    with scenarios, test_tabs {
  play(() => {
    Workshop { trainer, asha_id, .. } = usual_workshop()
    put_down(trainer, asha_id, day(-7), weighed(900, 100))
    tab = trainer.open_tab("/")
    expect tab.texts(css(".stats dd")) == ["0 of 1", "0 kg", "–"]
    expect tab.texts(css("tbody tr")) == ["A Asha 1 1,000 g 0 g –"]
    expect tab.attribute(css(".recent .badge"), "aria-label") == "Feb 22: Met both"
  })
}

test "the overview says who is worth a word, and why" with scenarios, test_tabs {
  play(() => {
    set_ladder(three_rungs)
    (good, broken, slow) = (good_day(), broken_day(), weighed(500, 0))
    put_down_past(added("Asha").1, List.filled(9, good))
    put_down_past(added("Bo").1, List.filled(5, slow))
    put_down_past(added("Cy").1, [good, good, good, broken, broken])
    put_down_past(added("Di").1, [good, broken, :absent])
    put_down_past(added("Ed").1, [broken, slow, slow, slow, slow])
    put_down_past(added("Flo").1, List.filled(8, good))

    expect as_trainer().open_tab("/").texts(css("ul.list li > div")) == [
      "Di Too many broke on their last day that counted.",
      "Cy Has just been eased down a rung.",
      "Bo Careful, but short of the weight five days running.",
      "Asha Has three good days in a row on the top rung.",
    ]
  })
}

test "a note about breakage speaks of the last day that counted" with scenarios, test_tabs {
  play(() => {
    trainer = usual_workshop(past: [weighed(700, 300), weighed(200, 0, minutes: 60)]).trainer
    expect trainer.open_tab("/").texts(css("ul.list li > div"))
      == ["Asha Too many broke on their last day that counted."]
  })
}

test "a note passes over days that are too short to count" with scenarios {
  play(() => {
    (good, broken, slow, short) =
      (good_day(), broken_day(), weighed(500, 0), weighed(9, 0, minutes: 60))
    cases: List<(List<Mark>, Note?)> = [
      ([short], none),
      ([broken, short], :breaking),
      ([good, good, good, broken, broken, short], :eased_down),
      ([slow, slow, short, slow, slow], none),
      ([slow, slow, short, slow, slow, slow, short], :stuck),
      (List.filled(9, good) + [short], :finished),
    ]

    (marks, expected) = cases[each(0..6)]
    trainer = usual_workshop(past: marks).trainer
    expect trainer.send(Server.overview.everyone()).learners[0].note == expected
  })
}

test "a note goes by the latest weighed days, including today" with scenarios {
  play(() => {
    (good, slow) = (good_day(), weighed(500, 0))
    Workshop { trainer, asha_id, .. } = usual_workshop(past: [slow, good, slow, slow, slow, slow])
    before = trainer.send(Server.overview.everyone()).learners[0]
    expect before.note is none
    expect before.recent.map(it => it.date) == [day(-5), day(-4), day(-3), day(-2), day(-1)]

    put_down(trainer, asha_id, day(0), slow)
    expect trainer.send(Server.overview.everyone()).learners[0].note == :stuck
  })
}

test "a learner isn't offered the overview, and is refused it" with scenarios, test_tabs {
  play(() => {
    (asha, _) = added("Asha")
    expect asha.open_tab("/").texts(css("header nav a")) == ["Today", "Ladder"]
    expect asha.send(Server.overview.everyone()) fails e and e.kind is :forbidden
  })
}

test "the note about the top rung goes once there's a rung above it" with scenarios, test_tabs {
  play(() => {
    Workshop { trainer, asha, .. } = usual_workshop(past: List.filled(9, weighed(2_000, 0)))
    set_ladder(Ladder { targets: [1_000, 1_500, 2_000, 2_500], whole_percent: 80 })
    expect trainer.open_tab("/").texts(css("ul.list li > div"))
      == ["Asha Has three good days in a row on the top rung."]

    scenarios.move_clock(24h)
    expect trainer.open_tab("/").is_visible("Nobody is breaking too many, and nobody is stuck.")
    expect asha.open_tab("/").texts(css(".run p")) == ["1 more good day to move up to 2,500 g."]
  })
}
