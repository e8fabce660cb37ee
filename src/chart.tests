// The chart of a learner's speed and breakage. "Everyone else" is in comparison.tests.
import test_tabs { css }
import server/scenarios { wait }
import ../share/ladder { Ladder }
import ../share/marks { Mark }
import ./helpers {
  as_trainer, broken_day, day, good_day, heights, play, put_down, set_ladder, styles, three_rungs,
  usual_workshop, weighed, Workshop,
}

test "the chart draws each weighed day against that day's targets" with scenarios, test_tabs {
  play(() => {
    past: List<Mark> = [
      weighed(900, 100), weighed(1_000, 0), :absent, weighed(1_200, 300), weighed(450, 150),
    ]
    tab = usual_workshop(past: past).asha.open_tab("/")
    expect tab.texts(css(".axis span")) == ["2,000 g", "1,000 g", "0", "40%", "20%", "0"]
    expect tab.texts(css(".dates span")) == ["Feb 24", "Feb 25", "Feb 27", "Feb 28"]
    expect styles(tab, "speed", "whole") == heights("height", ["45", "50", "60", "22.5"])
    expect styles(tab, "speed", "broken") == heights("height", ["5", "0", "15", "7.5"])
    expect styles(tab, "speed", "target") == heights("bottom", ["50", "50", "50", "75"])
    expect styles(tab, "breakage", "dot") == heights("bottom", ["25", "0", "50", "62.5"])
    expect styles(tab, "breakage", "limit") == heights("bottom", ["50", "50", "50", "50"])
    expect tab.attribute(css(".breakage line:last-child"), "y2") == "37.5"
    expect tab.attribute(css(".day:has(.over)"), "data-tip")
      == "Feb 28: 600 g, 75% whole. The target was 1,500 g."
    expect tab.attribute(css(".day:has(.success)"), "data-tip")
      == "Feb 27: 1,500 g, 80% whole. The target was 1,000 g."
  })
}

test "the chart marks short days up to their rung, and draws their own targets"
    with scenarios, test_tabs {
  play(() => {
    full = weighed(850, 150)
    past: List<Mark> = [
      full,
      full,
      weighed(900, 100, minutes: 225),
      full,
      weighed(700, 50, minutes: 240),
    ]
    tab = usual_workshop(past: past).asha.open_tab("/")
    expect tab.texts(css(".legend .short")) == ["Short day"]
    expect [1, 2, 3, 4, 5].map(i => tab.count(css(".speed .day:nth-of-type({i}) .short")))
      == [0, 0, 1, 0, 1]
    expect tab.attribute(css(".day:last-child .short"), "style") == "height: 75%;"
    expect styles(tab, "speed", "whole") == heights("height", ["42.5", "42.5", "45", "42.5", "35"])
    expect styles(tab, "speed", "target") == heights("bottom", ["50", "50", "23.4", "50", "37.5"])
    expect tab.count(css(".speed .day :is(.success, .danger)")) == 1
    expect tab.attribute(css(".speed .day:nth-of-type(3)"), "aria-label")
      == "Feb 26: 1,000 g, 90% whole. The target was 469 g in 3 h 45 min. Too short to count."
    expect tab.attribute(css(".speed .day:last-child"), "aria-label")
      == "Feb 28: 750 g, 93.3% whole. The target was 750 g in 4 h."
  })
}

test "the chart marks each move, and follows a change to the whole share"
    with scenarios, test_tabs {
  play(() => {
    past = [good_day(), good_day(), good_day(), broken_day()]
    Workshop { asha, asha_id, .. } = usual_workshop(past: past)
    set_ladder(Ladder { ..three_rungs, whole_percent: 90 })
    wait(24h)
    put_down(as_trainer(), asha_id, day(1), weighed(1_700, 300))

    tab = asha.open_tab("/")
    expect styles(tab, "breakage", "limit") == heights("bottom", ["50", "50", "50", "50", "25"])
    expect tab.attribute(css(".day:has(.success)"), "data-tip")
      == "Feb 27: 2,000 g, 90% whole. The target was 1,000 g."
    expect tab.attribute(css(".day:has(.danger)"), "data-tip")
      == "Mar 2: 2,000 g, 85% whole. The target was 1,500 g."
  })
}

test "the chart starts with the latest 14 days, and can show them all" with scenarios, test_tabs {
  play(() => {
    tab = usual_workshop(past: List.filled(31, good_day())).asha.open_tab("/")
    expect tab.count(css(".speed .day")) == 14
    expect tab.texts(css(".dates span")) == ["Feb 16", "Feb 20", "Feb 24", "Feb 28"]
    tab.click("30 days")
    expect tab.count(css(".speed .day")) == 30
    tab.click("All")
    expect tab.count(css(".speed .day")) == 31
  })
}
