// The weigh sheet, and its table of learners.
import test_tabs { BrowserTab, css }
import server/scenarios { becomes_true }
import ./helpers {
  added, day, line_of, play, put_down, put_down_past, set_ladder, sort_by, three_rungs,
  usual_workshop, weigh_by_form, weighed, Workshop,
}

test "a weigher fills in the sheet, which shows how each day went" with scenarios, test_tabs {
  play(() => {
    set_ladder(three_rungs)
    ids = ["Di", "Cy", "Bo", "Asha", "Ed"].map(name => added(name).1)
    good = weighed(1_000, 0)
    put_down_past(ids[3], [good, good])
    put_down_past(ids[2], [good, good, good, weighed(1, 1)])

    tab = added("Wen", :weigher).0.open_tab("/weigh")
    weigh_by_form(tab, "Asha", "800", "200")
    tab.click("Weigh Bo")
    expect tab.is_visible("Rung 2: 1,500 g, at least 80% whole")
    tab.click("Cancel")
    weigh_by_form(tab, "Bo", "1,599", "400")
    tab.type("Find a learner", "cy")
    expect becomes_true(2s, () => not tab.is_visible("Weigh Di"))
    weigh_by_form(tab, "Cy", "900", "0")
    tab.click("Weigh Di")
    tab.click("Mark absent")
    expect tab.texts(css(".tally p")) == ["3 weighed, 1 absent, 1 to go"]

    // Each row begins with the initial in its avatar.
    expect tab.texts(css("tbody tr")) == [
      "A Asha 8 h 1,000 g 800 g 200 g 80% Met both Up to rung 2 Change",
      "B Bo 8 h 1,500 g 1,599 g 400 g 79.9% Too many broken Down to rung 1 Change",
      "C Cy 8 h 1,000 g 900 g 0 g 100% Careful but slow Change",
      "D Di – 1,000 g – – – Absent Change",
      "E Ed – 1,000 g – – – Not recorded Weigh",
    ]
  })
}

test "the sheet shows each day's time, target and grams, even on a phone"
    with scenarios, test_tabs {
  play(() => {
    Workshop { wen, asha_id, .. } = usual_workshop()
    put_down(wen, asha_id, day(0), weighed(425, 75, minutes: 240))
    put_down(wen, added("Bo").1, day(0), weighed(900, 100, minutes: 225))
    put_down(wen, added("Cy").1, day(0), weighed(850, 149))
    tab = wen.open_tab("/weigh")
    tab.resize(390, 800)
    expect tab.texts(css("tbody tr")) == [
      "A Asha 4 h 500 g 425 g 75 g Met both Change",
      "B Bo 3 h 45 min 469 g 900 g 100 g Too short to count Change",
      "C Cy 8 h 1,000 g 850 g 149 g Careful but slow Change",
    ]
  })
}

test "a weigher corrects an earlier day, until it's over a week old" with scenarios, test_tabs {
  play(() => {
    Workshop { wen, asha_id, .. } = usual_workshop(past: [weighed(900, 100)])
    tab = wen.open_tab("/weigh")
    expect tab.is_disabled("The day after")
    tab.click("The day before")
    tab.click("Change Asha")
    expect tab.value("Whole grams") == "900" and tab.value("Broken grams") == "100"
    tab.click("Clear")
    expect line_of(wen, asha_id, day(-1)).slot.mark is :blank

    tab.type("Day", "{day(-8)}")
    expect tab.has_text(css(".alert"), "only a trainer") and not tab.is_visible("Weigh Asha")
  })
}

test "before there's a ladder, a weigher is told what they're waiting for"
    with scenarios, test_tabs {
  play(() => {
    ((wen, _), _) = (added("Wen", :weigher), added("Asha"))
    tab = wen.open_tab("/")
    expect tab.address() == "/weigh"
    expect tab.is_visible("Weighing can begin once a trainer has set the ladder.")
    expect tab.texts(css("header nav a")) == ["Learners", "Weigh", "Ladder"]
    tab.click("Learners")
    expect tab.is_visible(
      "Learners are listed here once a trainer has added them and set the ladder."
    )
  })
}

// ## Sorting and filtering

// Opens a sheet on which each of six learners has a different result.
fn sheet_with_every_result() -> BrowserTab {
  Workshop { wen, asha_id, .. } = usual_workshop()
  put_down(wen, asha_id, day(0), weighed(850, 150))
  put_down(wen, added("Bindu").1, day(0), weighed(900, 0))
  put_down(wen, added("Chitra").1, day(0), weighed(700, 300))
  put_down(wen, added("Devi").1, day(0), weighed(95, 5, minutes: 60))
  put_down(wen, added("Esha").1, day(0), :absent)
  _ = added("Fatima")
  wen.open_tab("/weigh")
}

// Each link begins with the initial in its avatar.
fn names(tab: BrowserTab) -> List<Text> { tab.texts(css("tbody .person")).map(it => Text(it[2..])) }

test "the sheet sorts by result, and by whole share with the blanks last"
    with scenarios, test_tabs {
  play(() => {
    tab = sheet_with_every_result()
    sort_by(tab, "Result")
    expect names(tab) == ["Fatima", "Esha", "Devi", "Chitra", "Bindu", "Asha"]
    sort_by(tab, "Whole share")
    expect names(tab) == ["Chitra", "Asha", "Devi", "Bindu", "Esha", "Fatima"]
    sort_by(tab, "Whole share")
    expect names(tab) == ["Bindu", "Devi", "Asha", "Chitra", "Esha", "Fatima"]
  })
}

test "the sheet filters by result, and its tally still counts everyone" with scenarios, test_tabs {
  play(() => {
    tab = sheet_with_every_result()
    tab.click(css(".finder button", showing: "Result"))
    expect tab.texts(css(".finder label:has([type=checkbox])")) == [
      "Not recorded 1", "Absent 1", "Too short 1", "Too many broken 1", "Careful but slow 1",
      "Met both 1",
    ]
    tab.click(css(".finder label", showing: "Not recorded"))
    expect names(tab) == ["Fatima"]
    expect tab.texts(css(".tally p")) == ["4 weighed, 1 absent, 1 to go"]
  })
}
