// The weigh sheet, and its table of learners.
import test_tabs { css }
import server/scenarios { becomes_true }
import ./helpers {
  added, day, line_of, play, put_down, put_down_past, set_ladder, three_rungs, usual_workshop,
  weigh_by_form, weighed, Workshop,
}

test "a weigher fills in the sheet, which shows how each day went" with scenarios, test_tabs {
  play(() => {
    set_ladder(three_rungs)
    ids = ["Di", "Cy", "Bo", "Asha", "Ed"].map(name => added(name).1)
    good = weighed(1_000, 0)
    put_down_past(ids[3], [good, good])
    put_down_past(ids[2], [good, good, good, weighed(1, 1)])

    tab = added("Wen", :weigher).0.open_tab("/weigh")
    weigh_by_form(tab, "Asha", "800", "200")
    tab.click("Weigh Bo")
    expect tab.is_visible("Rung 2: 1,500 g, at least 80% whole")
    tab.click("Cancel")
    weigh_by_form(tab, "Bo", "1,599", "400")
    tab.type("Find a learner", "cy")
    expect becomes_true(2s, () => not tab.is_visible("Weigh Di"))
    weigh_by_form(tab, "Cy", "900", "0")
    tab.click("Weigh Di")
    tab.click("Mark absent")
    expect tab.texts(css(".tally p")) == ["3 weighed, 1 absent, 1 to go"]

    // Each row begins with the initial in its avatar.
    expect tab.texts(css("tbody tr")) == [
      "A Asha 8 h 1,000 g 800 g 200 g 80% Met both Up to rung 2 Change",
      "B Bo 8 h 1,500 g 1,599 g 400 g 79.9% Too many broken Down to rung 1 Change",
      "C Cy 8 h 1,000 g 900 g 0 g 100% Careful but slow Change",
      "D Di – 1,000 g – – – Absent Change",
      "E Ed – 1,000 g – – – Not recorded Weigh",
    ]
  })
}

test "the sheet shows each day's time, target and grams, even on a phone"
    with scenarios, test_tabs {
  play(() => {
    Workshop { wen, asha_id, .. } = usual_workshop()
    put_down(wen, asha_id, day(0), weighed(425, 75, minutes: 240))
    put_down(wen, added("Bo").1, day(0), weighed(900, 100, minutes: 225))
    put_down(wen, added("Cy").1, day(0), weighed(850, 149))
    tab = wen.open_tab("/weigh")
    tab.resize(390, 800)
    expect tab.texts(css("tbody tr")) == [
      "A Asha 4 h 500 g 425 g 75 g Met both Change",
      "B Bo 3 h 45 min 469 g 900 g 100 g Too short to count Change",
      "C Cy 8 h 1,000 g 850 g 149 g Careful but slow Change",
    ]
  })
}

test "a weigher corrects an earlier day, until it's over a week old" with scenarios, test_tabs {
  play(() => {
    Workshop { wen, asha_id, .. } = usual_workshop(past: [weighed(900, 100)])
    tab = wen.open_tab("/weigh")
    expect tab.is_disabled("The day after")
    tab.click("The day before")
    tab.click("Change Asha")
    expect tab.value("Whole grams") == "900" and tab.value("Broken grams") == "100"
    tab.click("Clear")
    expect line_of(wen, asha_id, day(-1)).slot.mark is :blank

    tab.type("Day", "{day(-8)}")
    expect tab.has_text(css(".alert"), "only a trainer") and not tab.is_visible("Weigh Asha")
  })
}
