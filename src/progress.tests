// A learner's page as a whole, and what the server sends for it. Its parts are in
// target_card.tests, chart.tests and days_table.tests.
import test_tabs { css }
import server/scenarios { wait }
import ./helpers {
  added, as_trainer, day, good_day, play, put_down, set_ladder, usual_workshop, Workshop,
}
import ./overview

test "a learner whose rung is taken off the ladder is on its top from tomorrow" with scenarios {
  play(() => {
    asha = usual_workshop(past: List.filled(6, good_day())).asha
    set_ladder(Ladder { targets: [1_000, 1_200], whole_percent: 80 })
    mine = asha.send(Server.progress.mine())
    expect mine.today?.standing.rung == 3 and mine.tomorrow?.standing.rung == 2
    wait(24h)
    expect as_trainer().send(Server.overview.everyone()).learners[0].rung == 2
  })
}

test "a learner can't open another's page, though a weigher can" with scenarios, test_tabs {
  play(() => {
    ((_, asha_id), (bo, _), (wen, _)) = (added("Asha"), added("Bo"), added("Wen", :weigher))
    expect bo.send(Server.progress.of(each(copy asha_id, "nobody"))) fails e
      and e.kind is :not_found
    expect not bo.open_tab("/learners/{asha_id}").screen().contains("Asha")
    expect wen.open_tab("/learners/{asha_id}").texts(css("h1")) == ["Asha"]
  })
}

test "each of a day's entries keeps the time that it was made" with scenarios {
  play(() => {
    Workshop { trainer, asha, asha_id, .. } = usual_workshop()
    for mark in [good_day(), :blank, :absent] {
      put_down(trainer, asha_id, day(0), mark)
      scenarios.move_clock(2h)
    }

    logged = asha.send(Server.progress.mine()).days[0]
    minutes = (logged.replaced + [copy logged.entry]).map(it => Text("{it.at}".first_bytes(16)))
    expect minutes == ["2027-03-01T09:00", "2027-03-01T11:00", "2027-03-01T13:00"]
  })
}
