// The dialog in which a weigher types one learner's weights and time.
import calls { Seen }
import test_tabs { BrowserTab, css }
import server/scenarios { becomes_true, move_clock, wait }
import ../share/ladder { Ladder }
import ./helpers {
  added, as_trainer, day, leave_and_return, line_of, play, preview, put_down, put_down_past,
  revisions, set_ladder, three_rungs, type_weights, usual_workshop, weigh_by_form, weighed,
  widths_that_hide_grams, Workshop,
}
import ./progress
import ./weighing

test "a phone shows both weights in full once they've been typed" with scenarios, test_tabs {
  set_time_limit(2m)
  play(() => {
    wen = usual_workshop().wen
    tab = wen.open_tab("/weigh")
    tab.click("Weigh Asha")
    for width in [320, 360, 390] {
      tab.resize(width, 800)
      for (whole, broken) in [("1850", "1200"), ("100000", "18500")] {
        type_weights(tab, whole, broken)
        tab.focus("Time worked")
        expect not tab.overflows_horizontally("Whole grams")
        expect not tab.overflows_horizontally("Broken grams")
      }
    }
  })
}

test "the dialog shows any weight in full, at any width" with scenarios, test_tabs {
  set_time_limit(2m)
  play(() => {
    wen = usual_workshop().wen
    tab = wen.open_tab("/weigh")
    tab.click("Weigh Asha")
    expect widths_that_hide_grams(tab, ["Whole grams", "Broken grams"]) == []
  })
}

test "a weigher is told of a mistake before it's saved" with scenarios, test_tabs {
  play(() => {
    Workshop { wen, asha_id, .. } = usual_workshop()
    tab = wen.open_tab("/weigh")
    weigh_by_form(tab, "Asha", "0", "0")
    expect tab.is_visible("That's 0 g in all. If they didn't work, mark them absent.")
    type_weights(tab, each("-5", "1.2", "100001"), "100")
    tab.click("Save")
    expect tab.attribute("Whole grams", "aria-invalid") == "true"

    tab.type("Whole grams", "9000")
    expect tab.texts(css(".preview")) == ["9,100 g, 98.9% whole Met both"]
    tab.click("Save")
    expect tab.is_visible("Is 9,100 g right?")
    expect line_of(wen, asha_id, day(0)).slot.mark is :blank
    tab.click("Yes, save it")
    expect line_of(wen, asha_id, day(0)).slot.mark == weighed(9_000, 100)
  })
}

test "the preview counts the learner's run, so it shows a move before it's saved"
    with scenarios, test_tabs {
  play(() => {
    (good, broken) = (weighed(1_500, 0), weighed(1, 1))
    wen = usual_workshop(past: [good, good, good, good, good]).wen
    put_down_past(added("Bo").1, [good, good, good, broken])

    // Both are on rung 2, so the same weights differ only by the days before them.
    tab = wen.open_tab("/weigh")
    tab.click("Weigh Asha")
    expect preview(tab, "1200", "300") == "1,500 g, 80% whole Met both Up to rung 3"
    expect preview(tab, "1200", "299") == "1,499 g, 80% whole Careful but slow"
    expect preview(tab, "1199", "301") == "1,500 g, 79.9% whole Too many broken"
    tab.click("Cancel")

    tab.click("Weigh Bo")
    expect preview(tab, "1200", "300") == "1,500 g, 80% whole Met both"
    expect preview(tab, "1199", "301") == "1,500 g, 79.9% whole Too many broken Down to rung 1"
    tab.click("Save")

    // A correction takes the day's place, and isn't previewed as the day after it.
    tab.click("Change Bo")
    expect preview(tab, "1000", "500") == "1,500 g, 66.6% whole Too many broken Down to rung 1"
  })
}

test "a weigher has to confirm three times the learner's own target, but not a gram less"
    with scenarios, test_tabs {
  play(() => {
    Workshop { wen, asha_id, .. } = usual_workshop(past: List.filled(3, weighed(1_000, 0)))
    tab = wen.open_tab("/weigh")
    weigh_by_form(tab, "Asha", "4000", "500")
    expect tab.is_visible("Is 4,500 g right?")
    expect tab.is_visible("That's far above Asha's target of 1,500 g.")
    tab.press("escape")
    expect revisions(asha_id, day(0)) == 0

    tab.type("Broken grams", "499")
    tab.click("Save")
    expect line_of(wen, asha_id, day(0)).slot.mark == weighed(4_000, 499)
  })
}

test "the dialog starts at the full day, and its target and preview follow the time"
    with scenarios, test_tabs {
  play(() => {
    Workshop { wen, asha_id, .. } = usual_workshop(ladder: Ladder { ..three_rungs, full_day: 420 })
    tab = wen.open_tab("/weigh")
    weigh_by_form(tab, "Asha", "850", "150")
    expect line_of(wen, asha_id, day(0)).slot.mark == weighed(850, 150, minutes: 420)

    tab.click("Change Asha")
    choices = tab.texts(css("dialog option"))
    expect (choices.size, choices.first(), choices.last()) == (28, "7 h (full day)", "15 min")
    tab.type("Time worked", "5 h")
    expect tab.is_visible("Rung 1: 715 g in 5 h, at least 80% whole")
    expect preview(tab, "600", "115") == "715 g, 83.9% whole Met both"
    expect preview(tab, "600", "114") == "714 g, 84% whole Careful but slow"
    tab.type("Time worked", "3 h 30 min")
    expect preview(tab, "450", "50") == "500 g, 90% whole Met both"
    tab.type("Time worked", "3 h 15 min")
    expect tab.is_visible("Rung 1: 465 g in 3 h 15 min, at least 80% whole")
    expect preview(tab, "450", "50") == "500 g, 90% whole Too short to count"
    tab.click("Save")

    // Mending a weight keeps the time that was recorded.
    tab.click("Change Asha")
    tab.type("Broken grams", "60")
    tab.click("Save")
    expect line_of(wen, asha_id, day(0)).slot.mark == weighed(450, 60, minutes: 195)
  })
}

test "an open dialog follows a full day that's mended before the first weighing"
    with scenarios, test_tabs {
  play(() => {
    Workshop { wen, asha_id, .. } = usual_workshop()
    tab = wen.open_tab("/weigh")
    tab.click("Weigh Asha")
    expect preview(tab, "850", "150") == "1,000 g, 85% whole Met both"
    full_day = each(360, 600)
    set_ladder(Ladder { ..three_rungs, full_day })
    wait(5s)
    tab.click("Save")
    expect line_of(wen, asha_id, day(0)).slot.mark == weighed(850, 150, minutes: full_day)
  })
}

test "changing only the time is a correction, under all of their rules" with scenarios, test_tabs {
  play(() => {
    past = [weighed(850, 150), weighed(425, 75), weighed(850, 150)]
    Workshop { wen, asha, asha_id, .. } = usual_workshop(past: past)
    (xi, _) = added("Xi", :weigher)
    expect line_of(wen, asha_id, day(0)).start.rung == 1
    (first, second) = (wen.open_tab("/weigh?date={day(-2)}"), xi.open_tab("/weigh?date={day(-2)}"))
    for tab in [first, second] { tab.click("Change Asha") }
    first.type("Time worked", "4 h")
    first.click("Save")
    expect line_of(wen, asha_id, day(0)).start.rung == 2

    wait(each(0s, 5s))
    second.click("Save")
    expect becomes_true(
      5s,
      () => second.has_text(css("dialog"), "Wen put down: 425 g whole, 75 g broken, in 4 h."),
    )
    saved = line_of(wen, asha_id, day(-2)).slot
    expect saved.mark == weighed(425, 75, minutes: 240) and saved.revision == 2
    expect asha.send(Server.weighing.record(Seen.of(saved), weighed(425, 75, minutes: 120))) fails e
      and e.kind is :forbidden

    log = asha.open_tab("/")
    log.click("Corrected")
    [before, after] = log.texts(css("ol.list li")) else panic("there are two entries")
    expect before.starts_with("425 g whole, 75 g broken, in 8 h Trainer")
    expect after.starts_with("425 g whole, 75 g broken, in 4 h Wen")
  })
}

// ## Other weighers, and a bad network

test "a weighing is saved once, whatever the network does" with scenarios, test_tabs {
  play(() => {
    Workshop { wen, asha_id, .. } = usual_workshop()
    tab = wen.open_tab("/weigh")
    tab.set_network(
      each(:lost_request(1), :lost_reply(1), :repeat(5s)),
      only: "/_calls/weighing/record",
    )
    weigh_by_form(tab, "Asha", "900", "100")
    wait(45s)
    expect revisions(asha_id, day(0)) == 1 and tab.count(css("dialog")) == 0
  })
}

test "a weigher who is overtaken sees the other's weights before replacing them"
    with scenarios, test_tabs {
  play(() => {
    Workshop { wen, asha_id, .. } = usual_workshop()
    (xi, _) = added("Xi", :weigher)
    tab = wen.open_tab("/weigh")
    tab.click("Weigh Asha")
    type_weights(tab, "900", "100")
    put_down(xi, asha_id, day(0), weighed(500, 50))
    wait(each(0s, 5s))
    tab.click("Save")
    expect line_of(wen, asha_id, day(0)).slot.mark == weighed(500, 50)
    expect becomes_true(
      5s,
      () => tab.has_text(css("dialog"), "Xi put down: 500 g whole, 50 g broken, in 8 h."),
    )

    wait(1s)
    tab.click("Save")
    expect line_of(wen, asha_id, day(0)).slot.mark == weighed(900, 100)
  })
}

test "a dialog that's opened from a stale sheet doesn't replace an unseen entry"
    with scenarios, test_tabs {
  play(() => {
    Workshop { wen, asha_id, .. } = usual_workshop()
    tab = wen.open_tab("/weigh")
    tab.set_network(:offline)
    put_down(as_trainer(), asha_id, day(0), weighed(500, 50))
    tab.click("Weigh Asha")
    type_weights(tab, "900", "100")
    if each(false, true) { move_clock(24h) }
    wait(each(1s, 40s))
    tab.set_network(:ok)
    wait(each(0s, 20s))
    button = each("Save", "Mark absent")
    tab.click(button)
    expect line_of(wen, asha_id, day(0)).slot.mark == weighed(500, 50)
    expect becomes_true(5s, () => tab.has_text(css("dialog"), "Trainer put down: 500 g whole"))

    wait(1s)
    tab.click(button)
    expect line_of(wen, asha_id, day(0)).slot.mark
      == if button == "Save" { weighed(900, 100) } else { :absent }
  })
}

test "a slow save doesn't close the next learner's dialog" with scenarios, test_tabs {
  play(() => {
    Workshop { wen, asha_id, .. } = usual_workshop()
    _ = added("Bo")
    tab = wen.open_tab("/weigh")
    mark_absent_without_waiting(tab, "Asha")
    tab.click("Weigh Bo")
    tab.type("Whole grams", "777")
    wait(10s)
    expect revisions(asha_id, day(0)) == 1
    expect tab.texts(css("dialog h2")) == ["Bo"] and tab.value("Whole grams") == "777"
  })
}

fn mark_absent_without_waiting(tab: BrowserTab, name: Str) {
  tab.set_network(:late_request(5s), only: "/_calls/weighing/record")
  tab.click("Weigh {name}")
  tab.click("Mark absent")
  tab.click("Cancel")
}

type Interruption = back | next_day | learner_leaves_and_returns | another_is_weighed | outage
type Interruptions = List<Interruption> where it.size <= 3

fn interrupt(tab: BrowserTab, learner_id: Str, other_id: Str, interruption: Interruption) {
  match interruption {
    :back => if tab.address() == "/weigh" { tab.back() }
    :next_day => move_clock(24h)
    :learner_leaves_and_returns => leave_and_return(learner_id)
    :another_is_weighed => put_down(as_trainer(), other_id, day(0), weighed(500, 50))
    :outage => {
      tab.set_network(:offline)
      wait(10s)
      tab.set_network(:ok)
    }
  }

  wait(3s)
}

test "whatever happens behind a dialog, its weights are saved for its own learner and day" (
  interruptions: Interruptions,
  follows_slow_save: Bool,
) with scenarios, test_tabs {
  set_time_limit(2m)
  play(() => {
    Workshop { wen, asha_id, .. } = usual_workshop()
    (_, bo) = added("Bo")
    tab = wen.open_tab("/weigh?date={day(-1)}")
    tab.click("Weigh")
    if follows_slow_save { mark_absent_without_waiting(tab, "Bo") }
    tab.click("Weigh Asha")
    tab.type("Whole grams", "900")
    wait(6s)
    for interruption in interruptions { interrupt(tab, asha_id, bo, interruption) }
    tab.type("Broken grams", "100")
    tab.click("Save")
    expect wen.send(Server.progress.of(asha_id)).days.map(it => (it.date, it.entry.mark))
      == [(day(0), weighed(900, 100))]
    expect tab.count(css("dialog")) == 0
  })
}
