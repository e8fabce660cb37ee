// "Day by day": the log on a learner's page.
import test_tabs { BrowserTab, css }
import server/scenarios { becomes_true, wait }
import ./helpers {
  day, good_day, line_of, play, put_down, sort_by, usual_workshop, weighed, Workshop,
}

test "a learner reads each day, and what a correction replaced" with scenarios, test_tabs {
  play(() => {
    past = [weighed(700, 300), :absent, weighed(90, 100)]
    Workshop { wen, asha, asha_id, .. } = usual_workshop(past: past)
    tab = asha.open_tab("/")
    put_down(wen, asha_id, day(-1), weighed(900, 100))
    expect becomes_true(3s, () => tab.is_visible("Corrected"))
    expect tab.texts(css("tbody tr")) == [
      "Sun, Feb 28, 2027 8 h 1,000 g 900 g 100 g 90% Met both Wen Corrected",
      "Sat, Feb 27, 2027 – – – – – Absent Trainer",
      "Fri, Feb 26, 2027 8 h 1,000 g 700 g 300 g 70% Too many broken Trainer",
    ]
    expect tab.count(css("main :is(a, input)")) == 0

    wait(1s)
    tab.click("Corrected")
    [first, second] = tab.texts(css("ol.list li")) else panic("there are two entries")
    expect first.starts_with("90 g whole, 100 g broken, in 8 h Trainer, Mar 1")
    expect second.starts_with("900 g whole, 100 g broken, in 8 h Wen, Mar 1")
  })
}

test "a trainer goes from a day in the log to that day's sheet, however old it is"
    with scenarios, test_tabs {
  play(() => {
    Workshop { trainer, asha_id, .. } = usual_workshop()
    put_down(trainer, asha_id, day(-9), good_day())
    tab = trainer.open_tab("/learners/{asha_id}")
    tab.click("Sat, Feb 20, 2027")
    tab.click("Change Asha")
    tab.click("Mark absent")
    expect line_of(trainer, asha_id, day(-9)).slot.mark is :absent

    tab.type("Day", "{day(1)}")
    expect tab.is_visible("That day hasn't come yet.") and not tab.is_visible("Weigh Asha")
  })
}

// The cells in this column, counting from 1.
fn column(tab: BrowserTab, number: Int) -> List<Text> {
  tab.texts(css("tbody tr > :nth-child({number})"))
}

test "the log sorts by whole share and by time, with an absent day last" with scenarios, test_tabs {
  play(() => {
    past = [
      weighed(900, 100),
      :absent,
      weighed(450, 150, minutes: 240),
      weighed(950, 50, minutes: 360),
    ]
    tab = usual_workshop(past: past).asha.open_tab("/")
    sort_by(tab, "Whole share")
    expect column(tab, 6) == ["75%", "90%", "95%", "–"] and column(tab, 7).last() == "Absent"
    sort_by(tab, "Time")
    expect column(tab, 2) == ["4 h", "6 h", "8 h", "–"] and column(tab, 7).last() == "Absent"
    expect column(tab, 3) == ["500 g", "750 g", "1,000 g", "–"]
  })
}
