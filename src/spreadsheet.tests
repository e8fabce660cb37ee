import test_tabs
import server/scenarios
import ../share/ladder { Ladder }
import ./helpers {
  added, as_trainer, day, good_day, id_of, play, put_down, set_ladder, three_rungs, usual_workshop,
  weighed, Workshop,
}
import ./people
import ./progress
import ./overview

test "the spreadsheet has each day as it stands, even after a learner leaves"
    with scenarios, test_tabs {
  play(() => {
    past = [good_day(), :absent, good_day(), weighed(1, 1), weighed(1, 1)]
    Workshop { trainer, asha_id, .. } = usual_workshop(past: past)
    put_down(trainer, asha_id, day(-2), :blank)
    put_down(trainer, asha_id, day(-1), weighed(950, 50))
    trainer.send(Server.people.set_left(asha_id, true))

    tab = trainer.open_tab("/learners")
    tab.click("Download the log")
    expect tab.downloads()[0].body.starts_with("\u{feff}Learner")
    expect tab.downloads()[0].text().lines() == [
      "Learner,Day,Result,Whole g,Broken g,Rung,Target g,Target % whole,Next rung,Recorded by,Minutes worked,Full day minutes",
      "Asha,2027-02-24,Met both,1800,200,1,1000,80,1,Trainer,480,480",
      "Asha,2027-02-25,Absent,,,,,,,Trainer,,",
      "Asha,2027-02-26,Met both,1800,200,1,1000,80,1,Trainer,480,480",
      "Asha,2027-02-28,Met both,950,50,1,1000,80,2,Trainer,480,480",
    ]
  })
}

test "a weighed day isn't listed as absent after the server's clock is set back" with scenarios {
  play(() => {
    Workshop { trainer, asha, asha_id, .. } = usual_workshop(past: [good_day(), good_day()])
    put_down(trainer, asha_id, day(0), good_day())
    scenarios.move_clock(-24h)
    expect trainer.send(Server.spreadsheet.all_days()).lines().last()
      == "Asha,2027-03-01,Met both,1800,200,1,1000,80,2,Trainer,480,480"

    // That day is tomorrow again, so it hasn't moved her yet.
    mine = asha.send(Server.progress.mine())
    expect mine.date == day(-1) and mine.tomorrow?.standing.rung == 1
    expect trainer.send(Server.overview.everyone()).learners[0].week.whole == 3_600
  })
}

test "a day that's too short has its own target, and stays on its rung" with scenarios {
  play(() => {
    Workshop { trainer, asha_id, .. } = usual_workshop(past: List.filled(6, good_day()))
    set_ladder(Ladder { targets: [1_000, 1_200], whole_percent: 80, full_day: 360 })
    scenarios.move_clock(24h)
    put_down(trainer, asha_id, day(1), weighed(450, 50, minutes: 60))
    expect trainer.send(Server.spreadsheet.all_days()).lines().last()
      == "Asha,2027-03-02,Too short to count,450,50,2,200,80,2,Trainer,60,360"
  })
}

test "a name can't run as a formula in the spreadsheet" with scenarios {
  play(() => {
    set_ladder(three_rungs)
    trainer = as_trainer()
    _ = trainer.send(Server.people.add("=1+1", "asha", :learner))
    put_down(trainer, id_of(trainer, "=1+1"), day(0), :absent)
    expect trainer.send(Server.spreadsheet.all_days()).lines()[1].replace(`"`, "")
      == "'=1+1,2027-03-01,Absent,,,,,,,Trainer,,"
  })
}

test "a learner can't download the spreadsheet" with scenarios {
  play(() => {
    expect added("Asha").0.send(Server.spreadsheet.all_days()) fails e and e.kind is :forbidden
  })
}
