import test_tabs
import server/scenarios { wait }
import ./helpers { added, as_trainer, day, first_entry, play, set_ladder, set_zone, three_rungs }
import ./weighing

test "the day turns at midnight in the zone that the trainer picks" with scenarios, test_tabs {
  play(() => {
    trainer = as_trainer()
    tab = trainer.open_tab("/ladder")
    tab.type("Time zone", "ho chi")
    tab.click("Asia/Ho_Chi_Minh")
    tab.click("Save the time zone")
    tab.close()

    // The scene starts at 16:00 there.
    wait(7h + 50m)
    expect trainer.send(Server.weighing.sheet(none)).date == day(0)
    wait(10m)
    expect trainer.send(Server.weighing.sheet(none)).date == day(1)
  })
}

test "the search ignores spaces at either end, and treats several as one"
    with scenarios, test_tabs {
  play(() => {
    cases = [
      ("Kolkata ", "Asia/Kolkata"),
      (" Kolkata", "Asia/Kolkata"),
      ("ho  chi ", "Asia/Ho_Chi_Minh"),
      ("ho\u{a0}chi\u{a0}", "Asia/Ho_Chi_Minh"),
    ]

    ((typed, zone), tab) = (cases[each(0..4)], as_trainer().open_tab("/ladder"))
    tab.type("Time zone", typed)
    expect tab.texts(test_tabs.role(:option)) == [zone]
    tab.click(zone)
    tab.click("Save the time zone")
    expect as_trainer().send(Server.time_zone.current()) == zone
  })
}

test "a zone is refused if it's unknown, or would bring back a weighed day" with scenarios {
  play(() => {
    expect set_zone("Cashew/Shed") fails e and e.message == "Choose a time zone from the list."
    set_ladder(three_rungs)
    as_trainer().send(first_entry(added("Asha").1, day(0), :absent))
    expect set_zone("Pacific/Honolulu") fails e and e.message.starts_with("It's still yesterday")
    set_zone("America/Fortaleza")
  })
}

test "a trainer can't overwrite a time zone that they haven't seen" with scenarios {
  play(() => {
    set_zone("Asia/Kolkata")
    change = Edit.of(some(Text("UTC")), some(Text("Asia/Ho_Chi_Minh")))
    expect as_trainer().send(Server.time_zone.set(change)) fails e and e.code == "changed_elsewhere"
  })
}
