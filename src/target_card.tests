// The card with a learner's target for today, and its advice.
import test_tabs { BrowserTab, css }
import server/scenarios { becomes_true, wait }
import ../share/climb { Place }
import ../share/ladder { Ladder, Target }
import ../share/marks { Mark }
import ./helpers {
  added, as_trainer, broken_day, day, good_day, play, put_down, put_down_past, set_ladder,
  three_rungs, usual_workshop, weighed, Workshop,
}
import ./overview
import ./progress
import ./spreadsheet

fn target_shown(tab: BrowserTab) -> Text { tab.texts(css(".figure, .care")).join(" ") }

test "a learner sees today's target, and how near the next one is" with scenarios, test_tabs {
  play(() => {
    (good, broken) = (good_day(), broken_day())
    cases: List<(List<Mark>, Text, Int, Text)> = [
      ([], "1,000 g", 0, "3 good days in a row to move up to 1,500 g."),
      ([broken, broken], "1,000 g", 0, "Go gently. Whole kernels matter more than the weight."),
      ([good, :absent, good], "1,000 g", 2, "1 more good day to move up to 1,500 g."),
      ([good, good, good, good], "1,500 g", 1, "2 more good days to move up to 2,000 g."),
      (
        [good, good, good, broken],
        "1,500 g",
        0,
        "Go gently. One more day with too many broken eases the target to 1,000 g.",
      ),
      (
        List.filled(6, good) + [broken],
        "2,000 g",
        0,
        "Go gently. One more day with too many broken eases the target to 1,500 g.",
      ),
      (
        List.filled(6, good),
        "2,000 g",
        0,
        "This is the top of the ladder. Keep those kernels whole!",
      ),
    ]

    (marks, target, good_run, advice) = cases[each(0..7)]
    tab = usual_workshop(past: marks).asha.open_tab("/")
    expect target_shown(tab) == "{target} with at least 80% whole"
    expect tab.texts(css(".rungs [aria-current] b")) == [target]
    expect tab.count(css(".run .kernel:not(.hollow)")) == good_run
    expect tab.texts(css(".run p")) == [advice]
  })
}

test "a weighing shows at once, and the target moves at midnight" with scenarios, test_tabs {
  play(() => {
    wait(14h + 55m)
    Workshop { trainer, asha, asha_id, .. } = usual_workshop(past: [good_day(), good_day()])
    tab = asha.open_tab("/")
    put_down(trainer, asha_id, day(0), weighed(1_001, 99))
    expect becomes_true(3s, () => tab.is_visible("Up to rung 2"))
    expect target_shown(tab) == "1,000 g with at least 80% whole"
    expect tab.texts(css(".result p"))
      == ["Weighed today: 1,100 g, 91% whole", "Tomorrow's target: 1,500 g, 80% whole"]
    expect tab.texts(css(".run p")) == ["3 good days in a row to move up to 2,000 g."]
    expect tab.is_visible("Rung 1 of 3")

    // The page asks again every two seconds.
    wait(5m + 3s)
    expect target_shown(tab) == "1,500 g with at least 80% whole" and tab.is_visible("Rung 2 of 3")
    expect tab.count(css(".result")) == 0
  })
}

const reaches_the_top = "You reach the top of the ladder tomorrow. Keep those kernels whole!"
const is_on_the_top = "This is the top of the ladder. Keep those kernels whole!"
const goes_no_higher = "Tomorrow's ladder goes no higher. Keep those kernels whole!"

test "on the evening that the top rung is earned, the card says that it's reached tomorrow"
    with scenarios, test_tabs {
  play(() => {
    Workshop { trainer, asha_id, .. } = usual_workshop()
    for offset in -5..=0 { put_down(trainer, asha_id, day(offset), weighed(2_000, 0)) }
    tab = trainer.open_tab("/learners/{asha_id}")
    expect tab.is_visible("Rung 2 of 3") and tab.texts(css(".run p")) == [reaches_the_top]
    expect tab.count(css(".speed .day")) == 6 and not tab.screen().contains("Everyone else")

    scenarios.move_clock(24h)
    expect becomes_true(3s, () => tab.is_visible("Rung 3 of 3"))
    expect tab.texts(css(".run p")) == [is_on_the_top]

    put_down(trainer, asha_id, day(1), weighed(2_000, 0))
    expect becomes_true(3s, () => tab.texts(css(".result .badge")) == ["Met both"])
    expect tab.texts(css(".run p")) == [is_on_the_top]
  })
}

test "the top that's reached tomorrow is that of tomorrow's ladder" with scenarios, test_tabs {
  play(() => {
    cases: List<(Int, List<Target>, Text)> = [
      (2, [1_000, 1_500], reaches_the_top),
      (5, [1_000, 1_500], goes_no_higher),
      (5, [1_000, 1_500, 2_000, 2_500], "3 good days in a row to move up to 2,500 g."),
    ]

    (good_days, targets, advice) = cases[each(0..3)]
    past = List.filled(good_days, good_day())
    Workshop { trainer, asha, asha_id, .. } = usual_workshop(past: past)
    tab = asha.open_tab("/")
    set_ladder(Ladder { targets, whole_percent: 80 })
    put_down(trainer, asha_id, day(0), good_day())
    tab.reload()
    expect tab.texts(css(".run p")) == [advice]
  })
}

test "a card announces no rise to a rung that's gone tomorrow, though the day keeps it"
    with scenarios, test_tabs {
  play(() => {
    past = List.filled(3, weighed(2_000, 0))
    Workshop { trainer, asha, asha_id, .. } = usual_workshop(past: past)
    (bindu, bindu_id) = added("Bindu")
    put_down_past(bindu_id, List.filled(5, weighed(2_000, 0)))
    set_ladder(Ladder { targets: [1_000, 1_500], whole_percent: 80 })
    for id in [asha_id, bindu_id] { put_down(trainer, id, day(0), weighed(2_000, 0)) }

    tabs = [asha.open_tab("/"), bindu.open_tab("/")]
    for tab in tabs {
      expect tab.is_visible("Rung 2 of 3") and tab.texts(css(".run p")) == [goes_no_higher]
      expect tab.is_visible("Tomorrow's target: 1,500 g, 80% whole")
      expect tab.texts(css(".target .badge")) == ["Met both"]
    }

    expect tabs[1].texts(css("tbody tr:first-child .badge")) == ["Met both", "Up to rung 3"]
    expect trainer.send(Server.spreadsheet.all_days()).lines().last()
      == "Bindu,2027-03-01,Met both,2000,0,2,1500,80,3,Trainer,480,480"

    scenarios.move_clock(24h)
    for tab in tabs {
      expect becomes_true(3s, () => tab.is_visible("Rung 2 of 2"))
      expect tab.texts(css(".run p")) == [is_on_the_top]
    }
  })
}

test "a card names the rung if a move's weight would go the other way" with scenarios, test_tabs {
  play(() => {
    asha = usual_workshop(past: List.filled(3, weighed(2_000, 0)) + [weighed(1_000, 500)]).asha
    (bindu, bindu_id) = added("Bindu")
    put_down_past(bindu_id, List.filled(4, weighed(2_000, 0)))
    cases: List<(List<Target>, Text, Text)> = [
      ([2_000, 2_500, 3_000], "moves you down to rung 1.", "3,000 g."),
      ([500, 800, 1_200], "eases the target to 500 g.", "rung 3."),
    ]

    (targets, down, up) = cases[each(0..2)]
    set_ladder(Ladder { targets, whole_percent: 80 })
    expect asha.open_tab("/").texts(css(".run p"))
      == ["Go gently. One more day with too many broken {down}"]
    expect bindu.open_tab("/").texts(css(".run p")) == ["2 more good days to move up to {up}"]
  })
}

test "a day that's too short is shown and totaled, and leaves the run as it was"
    with scenarios, test_tabs {
  play(() => {
    past = [weighed(850, 150), weighed(850, 150)]
    Workshop { trainer, asha, asha_id, .. } = usual_workshop(past: past)
    tab = asha.open_tab("/")
    put_down(trainer, asha_id, day(0), weighed(900, 100, minutes: 225))
    expect becomes_true(3s, () => tab.texts(css(".result .badge")) == ["Too short to count"])
    expect target_shown(tab) == "1,000 g with at least 80% whole"
    expect tab.texts(css(".result p")) == [
      "Weighed today: 1,000 g, 90% whole",
      "A short day of 3 h 45 min, so the target was 469 g",
      "Tomorrow's target: 1,000 g, 80% whole",
    ]
    expect tab.count(css(".run .kernel:not(.hollow)")) == 2
    expect tab.texts(css("tbody tr")).first()
      == "Mon, Mar 1, 2027 3 h 45 min 469 g 900 g 100 g 90% Too short to count Trainer"

    scenarios.move_clock(24h)
    put_down(trainer, asha_id, day(1), weighed(850, 150))
    expect becomes_true(3s, () => tab.texts(css(".result .badge")) == ["Met both", "Up to rung 2"])
    everyone = trainer.open_tab("/learners")
    expect everyone.texts(css("tbody tr")) == ["A Asha 1 1,000 g 4,000 g 86.2%"]
    expect everyone.attribute(css(".recent .muted"), "aria-label") == "Mar 1: Too short to count"
  })
}

test "a day that's too short doesn't clear a warning, and breakage counts however short the day"
    with scenarios, test_tabs {
  play(() => {
    past = List.filled(3, good_day()) + [weighed(1_100, 400), weighed(200, 0, minutes: 60)]
    Workshop { trainer, asha, asha_id, .. } = usual_workshop(past: past)
    tab = asha.open_tab("/")
    expect tab.texts(css(".run p"))
      == ["Go gently. One more day with too many broken eases the target to 1,000 g."]
    expect trainer.send(Server.overview.everyone()).learners[0].note == :breaking

    put_down(trainer, asha_id, day(0), weighed(30, 10, minutes: 15))
    expect becomes_true(
      3s,
      () => tab.texts(css(".result .badge")) == ["Too many broken", "Down to rung 1"],
    )
    expect tab.is_visible("A short day of 15 min, so the target was 47 g")
  })
}

test "a learner sees that today is marked absent, until that's cleared" with scenarios, test_tabs {
  play(() => {
    Workshop { trainer, asha, asha_id, .. } = usual_workshop()
    tab = asha.open_tab("/")
    put_down(trainer, asha_id, day(0), :absent)
    expect becomes_true(3s, () => tab.texts(css(".result .badge")) == ["Absent"])
    put_down(trainer, asha_id, day(0), :blank)
    expect becomes_true(3s, () => tab.count(css(".result")) == 0)
  })
}

test "on the day that the ladder is changed, a learner is shown each day's own targets"
    with scenarios, test_tabs {
  play(() => {
    Workshop { trainer, asha, asha_id, .. } = usual_workshop(past: [good_day()])
    tab = asha.open_tab("/")
    set_ladder(Ladder { targets: [1_200, 1_700], whole_percent: 90 })
    tab.reload()
    expect target_shown(tab) == "1,000 g with at least 80% whole"
    expect tab.texts(css(".run p")) == ["2 more good days to move up to 1,700 g."]

    put_down(trainer, asha_id, day(0), weighed(850, 150))
    expect becomes_true(3s, () => tab.is_visible("Tomorrow's target: 1,200 g, 90% whole"))
    expect target_shown(tab) == "1,000 g with at least 80% whole"
    expect tab.texts(css(".run p")) == ["1 more good day to move up to 1,700 g."]
  })
}

test "on the day of a fall, the card keeps today's target, and its advice starts from tomorrow's"
    with scenarios, test_tabs {
  play(() => {
    past = List.filled(6, weighed(2_000, 0)) + [weighed(1_000, 500)]
    Workshop { trainer, asha, asha_id, .. } = usual_workshop(past: past)
    put_down(trainer, asha_id, day(0), weighed(1_000, 500))
    tab = asha.open_tab("/")
    expect target_shown(tab) == "2,000 g with at least 80% whole" and tab.is_visible("Rung 3 of 3")
    expect tab.texts(css(".target .badge")) == ["Too many broken", "Down to rung 2"]
    expect tab.is_visible("Tomorrow's target: 1,500 g, 80% whole")
    expect tab.texts(css(".run p")) == ["3 good days in a row to move up to 2,000 g."]
  })
}

test "a fall to a rung that's gone tomorrow is announced as far as it will go"
    with scenarios, test_tabs {
  play(() => {
    Workshop { trainer, asha, asha_id, .. } = usual_workshop(past: past_days(6, true))
    tab = asha.open_tab("/")
    set_ladder(Ladder { targets: [2_000], whole_percent: 80 })
    put_down(trainer, asha_id, day(0), broken_day())
    tab.reload()
    expect tab.texts(css(".target .badge")) == ["Too many broken", "Down to rung 1"]
    expect tab.texts(css("tbody tr:first-child .badge")) == ["Too many broken", "Down to rung 2"]
  })
}

test "after a run on the top rung, one more good day reaches a rung that's added"
    with scenarios, test_tabs {
  play(() => {
    one_rung = Ladder { targets: [1_000], whole_percent: 80 }
    asha = usual_workshop(past: List.filled(4, good_day()), ladder: one_rung).asha
    set_ladder(three_rungs)
    wait(24h)
    expect asha.open_tab("/").texts(css(".run p")) == ["1 more good day to move up to 1,500 g."]
  })
}

// ## What a card promises comes true

// Records this mark each day from `first`, for up to three days. If that moves the learner, this
// returns how many days it took, and their place the morning after.
fn work_until_moved(id: Str, first: Int, mark: Mark) -> (Int, Place)? {
  trainer = as_trainer()
  for offset in 0..3 {
    put_down(trainer, id, day(first + offset), mark)
    scenarios.move_clock(24h)
    page = trainer.send(Server.progress.of(id))
    worked = page.days.last()?.judged else panic("it was weighed")
    morning = page.today else panic("there's a ladder")

    // A rise to a rung that has gone by the morning isn't one.
    if worked.move() is :down or morning.standing.rung > worked.rung {
      return (offset + 1, morning)
    }
  }

  none
}

fn weight_at(place: Place) -> Int { place.ladder.targets[place.standing.rung - 1] }

// Reads a learner's card, and then does the work that it speaks of, to see what really happens.
fn check_card(past: [Mark], tomorrows_targets: [Target], todays_mark: Mark) {
  Workshop { asha, asha_id, .. } = usual_workshop(past: past)
  is_recorded = todays_mark is not :blank
  set_ladder(Ladder { targets: tomorrows_targets, whole_percent: 80 })
  put_down(as_trainer(), asha_id, day(0), todays_mark)
  tab = asha.open_tab("/")
  advice = tab.texts(css(".run p")).join("")
  announced = tab.texts(css(".target .badge + .badge")).join("")
  tab.close()

  page = asha.send(Server.progress.mine())
  (some(today), some(tomorrow)) = (page.today, page.tomorrow) else panic("there's a ladder")
  rose = tomorrow.standing.rung > today.standing.rung
  fell = is_recorded and page.days.last()?.judged?.move() == :down
  expect announced
    == if rose {
      "Up to rung {tomorrow.standing.rung}"
    } else if fell {
      "Down to rung {tomorrow.standing.rung}"
    } else {
      ""
    }

  is_at_risk = (if is_recorded { tomorrow } else { today }).standing.broken_run > 0
  is_on_top = today.standing.rung == today.ladder.targets.size
  if is_recorded { scenarios.move_clock(24h) }
  work = if is_at_risk { broken_day() } else { weighed(5_000, 0) }
  match work_until_moved(asha_id, if is_recorded { 1 } else { 0 }, work) {
    _ if is_on_top and not is_recorded and not is_at_risk => expect advice == is_on_the_top
    some((days, place)) => {
      gain = weight_at(place) - weight_at(today)
      names_weight = is_recorded or if is_at_risk { gain < 0 } else { gain > 0 }
      promise = if names_weight {
        "{weight_at(place).with_commas()} g"
      } else {
        "rung {place.standing.rung}"
      }

      expect advice.ends_with(" to {promise}.")
      expect if is_at_risk { days == 1 } else { advice.starts_with("{days} ") }
    }
    none if is_at_risk => expect advice == "Go gently. Whole kernels matter more than the weight."
    none if rose => expect advice == reaches_the_top
    none => expect advice == if is_on_top { is_on_the_top } else { goes_no_higher }
  }
}

// On the last two, some moves lead to the very weight that the learner has today.
const next_targets: List<List<Target>> = [
  [900, 1_200, 1_900, 2_400],
  [700, 1_000, 1_500, 1_800],
  [1_500, 2_000, 2_500, 3_000],
]

// These end on each rung, some a day short of a rise, and some a day short of a fall.
fn past_days(good_days: Int, is_at_risk: Bool) -> List<Mark> {
  List.filled(good_days, good_day()) + List.filled(if is_at_risk { 1 } else { 0 }, broken_day())
}

test "what a learner is promised comes true, however the ladder is about to change"
    with scenarios, test_tabs {
  play(() => {
    past = past_days(each(2, 3, 5, 6), each(false, true))
    check_card(past, next_targets[each(0..3)][..each(1..=4)], :blank)
  })
}

test "what a learner is told once today is recorded comes true too" with scenarios, test_tabs {
  play(() => {
    past = past_days(each(2, 3, 5, 6), each(false, true))
    todays_mark = each(Mark.absent, good_day(), broken_day())
    check_card(past, next_targets[each(1, 2)][..each(1..=4)], todays_mark)
  })
}
