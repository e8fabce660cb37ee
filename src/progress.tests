// A learner's page as a whole, and what the server sends for it. Its parts are in
// target_card.tests, chart.tests and days_table.tests.
import test_tabs { css }
import server/scenarios { becomes_true, move_clock, wait }
import ./helpers {
  added, as_trainer, day, good_day, line_of, play, preview, put_down, set_ladder, three_rungs,
  usual_workshop, weighed, Workshop,
}
import ./overview
import ./people
import ../share/ladder { Ladder }

test "a learner whose rung is taken off the ladder is on its top from tomorrow" with scenarios {
  play(() => {
    asha = usual_workshop(past: List.filled(6, good_day())).asha
    set_ladder(Ladder { targets: [1_000, 1_200], whole_percent: 80 })
    mine = asha.send(Server.progress.mine())
    expect mine.today?.standing.rung == 3 and mine.tomorrow?.standing.rung == 2
    wait(24h)
    expect as_trainer().send(Server.overview.everyone()).learners[0].rung == 2
  })
}

test "a learner can't open another's page, though a weigher can" with scenarios, test_tabs {
  play(() => {
    ((_, asha_id), (bo, _), (wen, _)) = (added("Asha"), added("Bo"), added("Wen", :weigher))
    expect bo.send(Server.progress.of(each(copy asha_id, "nobody"))) fails e
      and e.kind is :not_found
    expect not bo.open_tab("/learners/{asha_id}").screen().contains("Asha")
    expect wen.open_tab("/learners/{asha_id}").texts(css("h1")) == ["Asha"]
  })
}

test "each of a day's entries keeps the time that it was made" with scenarios {
  play(() => {
    Workshop { trainer, asha, asha_id, .. } = usual_workshop()
    for mark in [good_day(), :blank, :absent] {
      put_down(trainer, asha_id, day(0), mark)
      scenarios.move_clock(2h)
    }

    logged = asha.send(Server.progress.mine()).days[0]
    minutes = (logged.replaced + [copy logged.entry]).map(it => Text("{it.at}".first_bytes(16)))
    expect minutes == ["2027-03-01T09:00", "2027-03-01T11:00", "2027-03-01T13:00"]
  })
}

test "before there's a ladder, a learner is told what will be on her page"
    with scenarios, test_tabs {
  play(() => {
    tab = added("Asha").0.open_tab("/")
    expect tab.texts(css("main .empty")) == [
      "The first target will be here once a trainer has set the ladder.",
      "A chart of speed and breakage starts with the first weighing.",
    ]
  })
}

test "someone who has left keeps her chart and her log, but has no card and no links to sheets"
    with scenarios, test_tabs {
  play(() => {
    Workshop { trainer, asha_id, .. } = usual_workshop(past: List.filled(3, weighed(900, 100)))
    tab = trainer.open_tab("/learners/{asha_id}")
    dates: List<Text> = ["Sun, Feb 28, 2027", "Sat, Feb 27, 2027", "Fri, Feb 26, 2027"]
    expect tab.texts(css("tbody a")) == dates and tab.count(css(".target.card")) == 1

    trainer.send(Server.people.set_left(asha_id, true))
    expect becomes_true(3s, () => tab.is_visible("Asha isn't in training, so has no target."))
    expect tab.count(css(".target.card")) == 0 and tab.count(css(".speed .day")) == 3
    expect tab.texts(css("tbody tr:first-child .badge")) == ["Met both", "Up to rung 2"]
    expect tab.texts(css("tbody tr > :first-child")) == dates and tab.count(css("tbody a")) == 0
  })
}

test "a day that's too short doesn't cost a rung that's taken off the ladder and put back"
    with scenarios, test_tabs {
  play(() => {
    Workshop { trainer, wen, asha, asha_id } = usual_workshop()
    for offset in -6..=0 { put_down(trainer, asha_id, day(offset), weighed(2_000, 0)) }
    set_ladder(Ladder { ..three_rungs, targets: [1_000, 1_500] })

    move_clock(24h)
    sheet = wen.open_tab("/weigh")
    expect sheet.texts(css("tbody tr")) == ["A Asha – 1,500 g – – – Not recorded Weigh"]
    sheet.click("Weigh Asha")
    sheet.type("Time worked", "1 h")
    expect sheet.is_visible("Rung 2: 188 g in 1 h, at least 80% whole")
    expect preview(sheet, "100", "0") == "100 g, 100% whole Too short to count"
    sheet.click("Save")
    expect line_of(wen, asha_id, day(1)).slot.mark == weighed(100, 0, minutes: 60)
    set_ladder(three_rungs)

    move_clock(24h)
    page = asha.open_tab("/")
    expect page.is_visible("Rung 3 of 3") and page.texts(css(".figure")) == ["2,000 g"]
    sheet.reload()
    expect sheet.texts(css("tbody tr")) == ["A Asha – 2,000 g – – – Not recorded Weigh"]
  })
}
