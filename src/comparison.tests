import test_tabs { BrowserTab, css }
import server/scenarios { becomes_true, move_clock }
import ../share/marks { Mark }
import ./helpers {
  added, as_trainer, day, good_day, heights, play, put_down, put_down_past, set_ladder, signed_in,
  styles, three_rungs, usual_workshop, weighed, Workshop,
}
import ./people
import ./progress

test "a learner is sent nothing about everyone else, unless they become a weigher" with scenarios {
  play(() => {
    Workshop { trainer, asha, asha_id, .. } = usual_workshop()
    put_down(trainer, asha_id, day(0), weighed(700, 300))
    put_down(trainer, added("Bindu").1, day(0), weighed(600, 400))
    expect asha.send(Server.progress.mine()).others.is_empty()
    expect asha.send(Server.progress.of(asha_id)).others.is_empty()

    trainer.send(Server.people.set_role(asha_id, :weigher))
    expect signed_in("asha").send(Server.progress.mine()).others
      == [Others { date: day(0), whole: 600, broken: 400 }]
  })
}

test "everyone else's grams can add up to more than one person's may" with scenarios {
  play(() => {
    set_ladder(three_rungs)
    (trainer, ids) = (as_trainer(), ["Asha", "Bindu", "Chitra"].map(name => added(name).1))
    for id in ids { put_down(trainer, id, day(0), weighed(100_000, 100_000)) }
    expect trainer.send(Server.progress.of(ids[0])).others
      == [Others { date: day(0), whole: 200_000, broken: 200_000 }]
  })
}

// ## On the chart

// Adds Asha, Bindu, Chitra and Devi, as far as there are marks for today, and returns their ids.
fn weighed_today(marks: [Mark]) -> List<Text> {
  set_ladder(three_rungs)
  ids = ["Asha", "Bindu", "Chitra", "Devi"][..marks.size].map(name => added(name).1)
  for i, id in ids { put_down(as_trainer(), id, day(0), marks[i]) }
  ids
}

// Each column's caption, which is the same in both panels and for a screen reader.
fn captions(tab: BrowserTab) -> List<Text> {
  List.filled_by(tab.count(css(".speed .day")), i => {
    column = ".day:nth-of-type({i + 1})"
    caption = tab.attribute(css(".speed {column}"), "aria-label") else panic("it has a caption")
    for panel in ["speed", "breakage"] {
      expect tab.attribute(css(".{panel} {column}"), "data-tip") == caption
    }

    caption
  })
}

// What each caption ends with after "Everyone else: ", or nothing if it doesn't have that.
fn figures(tab: BrowserTab) -> List<Text> {
  captions(tab).map(caption => Text(caption.cut_text(" Everyone else: ").1 else ""))
}

fn scale(tab: BrowserTab) -> Text { tab.texts(css(".breakage .axis span"))[0] }

// How far up the scale each column's ring is.
fn rings(tab: BrowserTab) -> List<Text> { styles(tab, "breakage", "others") }

fn has_legend(tab: BrowserTab) -> Bool { tab.texts(css(".legend span")).has("Everyone else") }

test "each learner is compared with the others' grams together" with scenarios, test_tabs {
  play(() => {
    _ = weighed_today([weighed(700, 300), weighed(600, 400), weighed(2_700, 300)])

    // The rings stand at 17.5%, 15% and 35%.
    cases = [
      ("Asha", "1,000 g, 70% whole", "82.5%", "43.7"),
      ("Bindu", "1,000 g, 60% whole", "85%", "37.5"),
      ("Chitra", "3,000 g, 90% whole", "65%", "87.5"),
    ]

    (name, own, share, ring) = cases[each(0..3)]
    tab = as_trainer().open_tab("/learners")
    tab.click(css("tbody a", showing: name))
    expect captions(tab) == ["Mar 1: {own}. The target was 1,000 g. Everyone else: {share} whole."]
    expect scale(tab) == "40%" and rings(tab) == heights("bottom", [ring]) and has_legend(tab)
  })
}

test "an open chart follows a correction to someone else, and not one to the learner"
    with scenarios, test_tabs {
  play(() => {
    ids = weighed_today([weighed(700, 300), weighed(600, 400), weighed(2_700, 300)])
    ((wen, _), tab) = (added("Wen", :weigher), as_trainer().open_tab("/learners/{ids[0]}"))
    put_down(wen, ids[2], day(0), weighed(1_400, 600))
    expect becomes_true(3s, () => figures(tab) == ["66.6% whole."])
    expect scale(tab) == "40%" and rings(tab) == heights("bottom", ["83.5"])  // 33.4%

    put_down(wen, ids[0], day(0), weighed(900, 100))
    expect becomes_true(3s, () => tab.is_visible("Met both"))
    expect figures(tab) == ["66.6% whole."]
    expect scale(tab) == "40%" and rings(tab) == heights("bottom", ["83.5"])
  })
}

test "absent, cleared and unrecorded days add nothing, until a late record"
    with scenarios, test_tabs {
  play(() => {
    ids = weighed_today([weighed(850, 150), :absent, weighed(500, 500)])
    (trainer, (wen, _), (_, devi)) = (as_trainer(), added("Wen", :weigher), added("Devi"))
    put_down(trainer, ids[2], day(0), :blank)
    move_clock(72h)
    put_down(trainer, ids[0], day(1), weighed(850, 150))
    for offset in [1, 2] { put_down(trainer, ids[1], day(offset), weighed(1_000, 0)) }

    tab = wen.open_tab("/learners/{ids[0]}")
    expect figures(tab) == ["", "100% whole."] and tab.count(css(".breakage .day")) == 2
    expect tab.count(css(".day .others")) == 1
    expect tab.attribute(css(".day:last-child .others"), "style") == "bottom: 0%;"

    put_down(wen, devi, day(0), weighed(750, 250))
    expect becomes_true(3s, () => figures(tab) == ["75% whole.", "100% whole."])
    expect scale(tab) == "40%" and rings(tab) == heights("bottom", ["62.5", "0"])
  })
}

test "short days count, and so do people who have left or changed role" with scenarios, test_tabs {
  play(() => {
    ids = weighed_today([
      weighed(850, 150),
      weighed(180, 20, minutes: 60),
      weighed(500, 300),
      weighed(900, 100),
    ])
    trainer = as_trainer()
    trainer.send(Server.people.set_left(ids[2], true))
    trainer.send(Server.people.set_role(ids[3], :weigher))
    expect figures(trainer.open_tab("/learners/{ids[0]}")) == ["79% whole."]
    expect captions(trainer.open_tab("/learners/{ids[1]}")) == [
      "Mar 1: 200 g, 90% whole. The target was 125 g in 1 h. Too short to count. Everyone else: 80.3% whole.",
    ]
  })
}

test "the scale grows to fit a bad batch, which excuses nothing" with scenarios, test_tabs {
  play(() => {
    past = List.filled(3, good_day()) + List.filled(2, weighed(1_100, 400))
    asha_id = usual_workshop(past: past).asha_id
    bindu = added("Bindu").1
    put_down_past(bindu, List.filled(2, weighed(300, 700)))

    tab = as_trainer().open_tab("/learners/{asha_id}")
    expect figures(tab) == ["", "", "", "30% whole.", "30% whole."] and scale(tab) == "80%"
    expect [4, 5].map(i => tab.attribute(css(".day:nth-of-type({i}) .others"), "style") else "")
      == heights("bottom", ["87.5", "87.5"])  // 70%
    expect tab.texts(css("tbody .badge"))[..3]
      == ["Too many broken", "Down to rung 1", "Too many broken"]
    expect tab.is_visible("Rung 1 of 3")
  })
}

test "the legend and the scale go by the days on show" with scenarios, test_tabs {
  play(() => {
    Workshop { trainer, asha_id, .. } = usual_workshop(past: List.filled(15, good_day()))
    put_down(trainer, added("Bindu").1, day(-15), weighed(0, 500))

    tab = trainer.open_tab("/learners/{asha_id}")
    expect not has_legend(tab) and scale(tab) == "20%" and tab.count(css(".others")) == 0
    tab.click("All")
    expect has_legend(tab) and scale(tab) == "100%" and figures(tab)[0] == "0% whole."
    expect tab.attribute(css(".day .others"), "style") == "bottom: 100%;"
  })
}

test "a learner's own chart shows nothing of everyone else" with scenarios, test_tabs {
  play(() => {
    ids = weighed_today([weighed(850, 150), weighed(300, 700)])
    tab = signed_in("asha").open_tab(each("/today", "/learners/{ids[0]}"))
    expect captions(tab) == ["Mar 1: 1,000 g, 85% whole. The target was 1,000 g."]
    expect not has_legend(tab) and scale(tab) == "20%" and tab.count(css(".others")) == 0
  })
}
