import test_tabs
import server/scenarios
import ./account { as_trainer }
import ./ladders { set_ladder, three_rungs }
import ./main { play }
import ./people { added }
import ./progress { good_day }
import ./weighing { day, put_down, put_down_past, weighed }

test "the spreadsheet has each day as it stands, even after a learner leaves"
    with scenarios, test_tabs {
  play(() => {
    set_ladder(three_rungs)
    (trainer, (_, asha)) = (as_trainer(), added("Asha"))
    put_down_past(asha, [good_day(), :absent, good_day(), weighed(1, 1), weighed(1, 1)])
    put_down(trainer, asha, day(-2), :blank)
    put_down(trainer, asha, day(-1), weighed(950, 50))
    trainer.send(Server.people.set_left(asha, true))

    tab = trainer.open_tab("/learners")
    tab.click("Download the log")
    expect tab.downloads()[0].text().lines()[1..] == [
      "Asha,2027-02-24,Met both,1800,200,1,1000,80,1,Trainer",
      "Asha,2027-02-25,Absent,,,,,,,Trainer",
      "Asha,2027-02-26,Met both,1800,200,1,1000,80,1,Trainer",
      "Asha,2027-02-28,Met both,950,50,1,1000,80,2,Trainer",
    ]
  })
}

test "a learner can't download the spreadsheet" with scenarios {
  play(() => {
    expect added("Asha").0.send(Server.spreadsheet.all_days()) fails e and e.kind is :forbidden
  })
}
