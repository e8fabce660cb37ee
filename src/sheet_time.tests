// "Everyone worked": the time that a weigher sets on a sheet when everyone stops early.
import test_tabs { BrowserTab, css }
import server/scenarios { move_clock, wait }
import ../share/ladder { Ladder }
import ./helpers {
  added, day, id_of, line_of, play, preview, put_down, revisions, set_ladder, sign_in_by_form,
  three_rungs, type_weights, usual_workshop, weigh_by_form, weighed, Workshop,
}
import ./people

// The minutes at which this button's dialog starts.
fn starting_time(tab: BrowserTab, button: Str) -> Text {
  tab.click(button)
  minutes = tab.value("Time worked")
  tab.click("Cancel")
  minutes
}

test "the sheet's time starts the dialogs of those who aren't recorded, and saves nothing"
    with scenarios, test_tabs {
  play(() => {
    Workshop { wen, asha_id, .. } = usual_workshop()
    ((_, bindu), (_, cy)) = (added("Bindu"), added("Cy"))
    put_down(wen, asha_id, day(0), weighed(850, 150))
    put_down(wen, cy, day(0), :absent)
    tab = wen.open_tab("/weigh")
    tab.type("Everyone worked", "5 h")
    expect ["Change Asha", "Weigh Bindu", "Change Cy"].map(it => starting_time(tab, it))
      == ["480", "300", "480"]
    expect line_of(wen, asha_id, day(0)).slot.mark == weighed(850, 150)
    expect [asha_id, copy bindu, cy].map(id => revisions(id, day(0))) == [1, 0, 1]

    weigh_by_form(tab, "Bindu", "1,875", "0")
    expect tab.is_visible("That's far above Bindu's target of 625 g in 5 h.")
    tab.press("escape")
    expect tab.is_visible("Rung 1: 625 g in 5 h, at least 80% whole")
    tab.type("Whole grams", "1,874")
    worked_on = each(false, true)
    if worked_on { tab.type("Time worked", "8 h (full day)") }
    tab.click("Save")
    expect line_of(wen, bindu, day(0)).slot.mark
      == weighed(1_874, 0, minutes: if worked_on { 480 } else { 300 })
    expect tab.value("Everyone worked") == "300"
  })
}

test "the sheet's time stays with its own day and its own weigher" with scenarios, test_tabs {
  play(() => {
    wen = usual_workshop().wen
    (xi, _) = added("Xi", :weigher)
    (tab, other) = (wen.open_tab("/weigh"), xi.open_tab("/weigh"))
    tab.type("Everyone worked", "5 h")
    wait(5s)
    expect starting_time(other, "Weigh Asha") == "480"
    tab.click("The day before")
    expect starting_time(tab, "Weigh Asha") == "480" and tab.value("Everyone worked") == "480"
    for button in ["The day after", "Ladder", "Weigh"] { tab.click(button) }
    expect starting_time(tab, "Weigh Asha") == "300"
  })
}

test "the sheet's time outlasts a reload, so a good short day still counts"
    with scenarios, test_tabs {
  play(() => {
    wen = usual_workshop(past: [weighed(1_000, 0), weighed(1_000, 0)]).wen
    tab = wen.open_tab("/weigh")
    tab.type("Everyone worked", "5 h")
    tab.reload()
    expect tab.value("Everyone worked") == "300"
    tab.click("Weigh Asha")
    expect tab.value("Time worked") == "300"
    expect tab.is_visible("Rung 1: 625 g in 5 h, at least 80% whole")
    type_weights(tab, "650", "50")
    tab.click("Save")
    expect tab.texts(css("tbody .badge")) == ["Met both", "Up to rung 2"]
  })
}

test "after a reload, the sheet's time is still just that day's" with scenarios, test_tabs {
  play(() => {
    wen = usual_workshop().wen
    tab = wen.open_tab("/weigh")
    tab.type("Everyone worked", "5 h")
    tab.reload()
    tab.click("The day before")
    expect tab.value("Everyone worked") == "480"
    tab.click("Today")
    expect tab.value("Everyone worked") == "300"

    move_clock(24h)
    if each(false, true) { tab.reload() }
    wait(5s)
    expect tab.is_visible("Tuesday, March 2, 2027") and tab.value("Everyone worked") == "480"
  })
}

test "the next weigher to use a tab doesn't get its sheet's time" with scenarios, test_tabs {
  play(() => {
    Workshop { trainer, wen, .. } = usual_workshop()
    _ = added("Xi", :weigher)
    tab = wen.open_tab("/weigh")
    tab.type("Everyone worked", "5 h")
    tab.reload()
    expect tab.value("Everyone worked") == "300"

    // A session can also end with no sign-out.
    if each(false, true) {
      tab.click("Sign out")
    } else {
      trainer.send(Server.people.set_left(id_of(trainer, "Wen"), true))
      tab.reload()
    }

    sign_in_by_form(tab, "xi", "a-password")
    expect tab.value("Everyone worked") == "480"
    tab.reload()
    expect tab.value("Everyone worked") == "480" and starting_time(tab, "Weigh Asha") == "480"
  })
}

type Overnight = left_open | reloaded | back | link

test "the sheet's time doesn't carry over midnight, however the sheet is reached"
    with scenarios, test_tabs {
  play(() => {
    wen = usual_workshop().wen
    (tab, way) = (wen.open_tab("/weigh"), Overnight.all[each(0..4)])
    tab.type("Everyone worked", "5 h")
    if way is :back | :link { tab.click("Ladder") }
    move_clock(24h)
    match way {
      :left_open => {}
      :reloaded => tab.reload()
      :back => tab.back()
      :link => tab.click("Weigh")
    }

    wait(5s)
    expect tab.is_visible("Tuesday, March 2, 2027") and tab.value("Everyone worked") == "480"
    expect starting_time(tab, "Weigh Asha") == "480"
  })
}

test "a dialog that's open at midnight keeps its own sheet's time" with scenarios, test_tabs {
  play(() => {
    Workshop { wen, asha_id, .. } = usual_workshop()
    tab = wen.open_tab("/weigh")
    tab.type("Everyone worked", "5 h")
    tab.click("Weigh Asha")
    move_clock(24h)
    wait(5s)
    expect preview(tab, "600", "25") == "625 g, 96% whole Met both"
    tab.click("Save")
    expect line_of(wen, asha_id, day(0)).slot.mark == weighed(600, 25, minutes: 300)
    expect starting_time(tab, "Weigh Asha") == "480"
  })
}

test "a sheet's time is dropped if the full day is mended to be shorter" with scenarios, test_tabs {
  play(() => {
    wen = usual_workshop().wen
    tab = wen.open_tab("/weigh")
    tab.type("Everyone worked", "7 h")
    tab.focus("Find a learner")
    set_ladder(Ladder { ..three_rungs, full_day: 360 })
    wait(5s)
    expect tab.value("Everyone worked") == "360" and starting_time(tab, "Weigh Asha") == "360"
  })
}

type SheetStep = set_time(is_five_hours: Bool) | reload | turn_sheet | next_day | next_weigher
type SheetSteps = List<SheetStep> where it.size <= 6

// After each step, the sheet has to have the last time that its weigher set for its day since they
// signed in, or else the full day.
fn check_sheet_time_after_each(steps: [SheetStep]) {
  play(() => {
    wen = usual_workshop().wen
    _ = added("Xi", :weigher)
    tab = wen.open_tab("/weigh")
    var times = Map<Int, Text>(), today = 0, shown = 0, is_wen = true
    for step in steps {
      match step {
        :set_time(is_five_hours) => {
          tab.type("Everyone worked", if is_five_hours { "5 h" } else { "6 h" })
          times[shown] = if is_five_hours { "300" } else { "360" }
        }
        :reload => tab.reload()
        :turn_sheet => {
          tab.click(if shown == today { "The day before" } else { "Today" })
          shown = if shown == today { today - 1 } else { today }
        }
        :next_day => {
          move_clock(24h)
          if shown == today { shown += 1 }
          today += 1
        }
        :next_weigher => {
          tab.click("Sign out")
          is_wen = not is_wen
          sign_in_by_form(tab, if is_wen { "wen" } else { "xi" }, "a-password")
          times.clear()
          shown = today
        }
      }

      wait(5s)
      minutes = times.get(shown) else "480"
      expect tab.value("Day") == "{day(shown)}" and tab.value("Everyone worked") == minutes
      expect starting_time(tab, "Weigh Asha") == minutes
    }
  })
}

test "a sheet has just the time that its weigher set for its day" (steps: SheetSteps)
    with scenarios, test_tabs {
  set_time_limit(2m)
  check_sheet_time_after_each(steps)
}

// Generated steps seldom give two days a time.
test "each day's sheet keeps its own time, until its weigher signs out" with scenarios, test_tabs {
  check_sheet_time_after_each([
    :set_time(true), :turn_sheet, :set_time(false), :reload, :turn_sheet, :next_day, :reload,
    :turn_sheet, :next_weigher, :turn_sheet, :set_time(false), :next_weigher, :turn_sheet,
  ])
}

test "the sheet's time stays in its own tab" with scenarios, test_tabs {
  play(() => {
    wen = usual_workshop().wen
    wen.open_tab("/weigh").type("Everyone worked", "5 h")
    expect wen.open_tab("/weigh").value("Everyone worked") == "480"
  })
}
