// Today's sheet turns to the next day, while a dialog that's open keeps to its own.
import test_tabs
import server/scenarios { becomes_true, move_clock, wait }
import ./helpers {
  day, leave_and_return, play, revisions, type_weights, usual_workshop, weigh_by_form, Workshop,
}

test "weights that are typed just before midnight are saved on their own day"
    with scenarios, test_tabs {
  play(() => {
    wait(14h + 58m)
    Workshop { wen, asha_id, .. } = usual_workshop()
    tab = wen.open_tab("/weigh")
    tab.click("Weigh Asha")
    type_weights(tab, "900", "100")
    wait(3m)
    tab.click("Save")
    expect revisions(asha_id, day(0)) == 1 and revisions(asha_id, day(1)) == 0
    expect tab.is_visible("Tuesday, March 2, 2027") and tab.is_visible("Weigh Asha")
  })
}

test "Back doesn't move the weights that are being typed to another day" with scenarios, test_tabs {
  play(() => {
    Workshop { wen, asha_id, .. } = usual_workshop()
    tab = wen.open_tab("/weigh?date={day(-1)}")
    tab.click("Weigh")
    tab.click("Weigh Asha")
    type_weights(tab, "900", "100")
    tab.back()
    wait(1s)
    tab.click("Save")
    expect (revisions(asha_id, day(-1)), revisions(asha_id, day(0))) == (0, 1)
  })
}

test "a sheet that was reloaded during a weighing still turns with the day"
    with scenarios, test_tabs {
  play(() => {
    Workshop { wen, asha_id, .. } = usual_workshop()
    tab = wen.open_tab("/weigh")
    tab.click("Weigh Asha")
    tab.reload()
    move_clock(24h)
    wait(5s)
    weigh_by_form(tab, "Asha", "900", "100")
    expect (revisions(asha_id, day(0)), revisions(asha_id, day(1))) == (0, 1)
  })
}

// Each of these ends on today's sheet.
type Detour = cancel | reload_in_dialog | learner_leaves_in_dialog | yesterday_and_back | dated_link
type Detours = List<Detour> where it.size <= 3

test "however today's sheet was reached, it turns with the day" (detours: Detours)
    with scenarios, test_tabs {
  set_time_limit(2m)
  play(() => {
    Workshop { wen, asha_id, .. } = usual_workshop()
    tab = wen.open_tab("/weigh")
    for detour in detours {
      match detour {
        :cancel => for button in ["Weigh Asha", "Cancel"] { tab.click(button) }
        :reload_in_dialog => {
          tab.click("Weigh Asha")
          tab.reload()
        }
        :learner_leaves_in_dialog => {
          tab.click("Weigh Asha")
          leave_and_return(asha_id)
          tab.press("escape")
        }
        :yesterday_and_back => for button in ["The day before", "The day after"] {
          tab.click(button)
        }
        :dated_link => tab.visit("/weigh?date={day(0)}")
      }
    }

    move_clock(24h)
    expect becomes_true(5s, () => tab.is_visible("Tuesday, March 2, 2027"))
  })
}
