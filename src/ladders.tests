import test_tabs { css }
import server/scenarios { anonymous, move_clock, wait }
import ./helpers {
  added, as_trainer, day, line_of, play, put_down, set_ladder, three_rungs, usual_workshop, weighed,
  widths_that_hide_grams, Workshop,
}
import ./roles { Role }
import ./spreadsheet

test "only a trainer can set the ladder, and a visitor can't read it" with scenarios, test_tabs {
  play(() => {
    (user, _) = added("Wen", each(Role.learner, Role.weigher))
    expect not user.open_tab("/ladder").is_visible("Set the ladder")
    expect user.send(Server.ladders.set(Edit.of(none, some(three_rungs)))) fails e
      and e.kind is :forbidden
    expect anonymous().send(Server.ladders.current()) fails e and e.kind is :signed_out
  })
}

test "a trainer can't overwrite a ladder that they haven't seen" with scenarios {
  play(() => {
    set_ladder(three_rungs)
    other = Ladder { targets: [500], whole_percent: 90 }
    expect as_trainer().send(Server.ladders.set(Edit.of(none, some(other)))) fails e
      and e.code == "changed_elsewhere"
  })
}

test "a trainer starts from a suggested ladder, and is told of mistakes" with scenarios, test_tabs {
  play(() => {
    tab = as_trainer().open_tab("/ladder")
    tab.click("Set the ladder")
    for _ in 0..4 { tab.click("Remove the top rung") }
    tab.click("Add a rung")
    tab.type("Whole share", "101")
    tab.click("Save the ladder")
    expect tab.is_visible("Enter a share from 1 to 100 percent.")

    tab.type("Whole share", "85")
    tab.type("Rung 2", "900")
    tab.click("Save the ladder")
    expect tab.is_visible("Give 1 to 30 rungs, each heavier than the one before.")

    tab.type("Rung 2", "1200")
    tab.click("Save the ladder")
    expect tab.texts(css(".rungs b")) == ["2,000 g", "1,200 g", "1,000 g"]
    expect tab.is_visible("At least 85% whole")
  })
}

test "the suggested ladder can be saved as it is" with scenarios, test_tabs {
  play(() => {
    tab = as_trainer().open_tab("/ladder")
    tab.click("Set the ladder")
    tab.click("Save the ladder")
    expect tab.count(css(".rungs li")) == 6
    expect tab.texts(css(".full-day")) == ["These are for a full day of 8 h."]
    expect tab.has_text(css(".list"), "half a day asks for half of it")
  })
}

test "the full day is changed like the rest of the ladder" with scenarios, test_tabs {
  play(() => {
    set_ladder(Ladder { ..three_rungs, full_day: 420 })
    put_down(as_trainer(), added("Bindu").1, day(0), :absent)
    tab = as_trainer().open_tab("/ladder")
    tab.click("Change the ladder")
    choices = tab.texts(css("dialog option"))
    expect (choices.size, choices.first(), choices.last()) == (45, "12 h", "1 h")
    expect tab.value("Full day") == "420"
    tab.type("Full day", "6 h 15 min")
    tab.click("Save the ladder")
    expect tab.texts(css(".full-day b")) == ["7 h", "6 h 15 min"]
    expect as_trainer().send(Server.ladders.current()).tomorrow
      == Ladder { ..three_rungs, full_day: 375 }
  })
}

test "a full day is 1 to 12 hours, in quarter hours" with scenarios {
  play(() => {
    (trainer, minutes) = (as_trainer(), each(0, 45, 60, 70, 720, 735))
    honest = Server.ladders.set(Edit.of(none, some(Ladder { ..three_rungs, full_day: 345 })))
    body = trainer.new_call(honest).body.replace("345", "{minutes}")
    reply = trainer.post("/_calls/ladders/set", body)
    saved = trainer.send(Server.ladders.current()).today
    if minutes is 60 | 720 {
      expect saved?.full_day == minutes
    } else {
      expect saved is none and reply.contains("A full day is 1 to 12 hours, in quarter hours.")
    }
  })
}

test "a mistake in the ladder can be mended at once, until someone is weighed" with scenarios {
  play(() => {
    set_ladder(Ladder { targets: [100], whole_percent: 8 })
    set_ladder(three_rungs)
    expect as_trainer().send(Server.ladders.current()).today == three_rungs
  })
}

test "a later change starts tomorrow, and leaves earlier days alone" with scenarios, test_tabs {
  play(() => {
    good = weighed(850, 150)
    Workshop { trainer, asha_id, .. } = usual_workshop(past: [good, good])

    tab = trainer.open_tab("/ladder")
    tab.click("Change the ladder")
    tab.type("Whole share", "90")
    tab.click("Save the ladder")
    expect tab.texts(css(".card > .row"))
      == ["Today At least 80% whole", "From tomorrow At least 90% whole"]
    tab.close()

    // This is recorded a day late, and is still judged by the old ladder.
    wait(24h)
    put_down(trainer, asha_id, day(0), good)
    put_down(trainer, asha_id, day(1), weighed(1_700, 300))
    expect line_of(trainer, asha_id, day(1)).start.rung == 2
    expect line_of(trainer, asha_id, day(2)).start.broken_run == 1
    expect trainer.open_tab("/ladder").texts(css(".card > .row")) == ["Today At least 90% whole"]
  })
}

test "an earlier day's sheet, log and spreadsheet keep that day's ladder"
    with scenarios, test_tabs {
  play(() => {
    Workshop { trainer, asha, asha_id, .. } = usual_workshop()
    same_weights = weighed(850, 150)
    put_down(trainer, asha_id, day(0), same_weights)
    set_ladder(Ladder { targets: [1_200, 1_600], whole_percent: 90 })
    wait(24h)
    put_down(trainer, asha_id, day(1), same_weights)

    tab = trainer.open_tab("/weigh")
    expect tab.texts(css("tbody tr"))
      == ["A Asha 8 h 1,200 g 850 g 150 g 85% Too many broken Change"]
    tab.click("The day before")
    expect tab.texts(css("tbody tr")) == ["A Asha 8 h 1,000 g 850 g 150 g 85% Met both Change"]
    tab.click("Change Asha")
    expect tab.is_visible("Rung 1: 1,000 g, at least 80% whole")
    expect tab.texts(css(".preview")) == ["1,000 g, 85% whole Met both"]

    expect asha.open_tab("/").texts(css("tbody tr")) == [
      "Tue, Mar 2, 2027 8 h 1,200 g 850 g 150 g 85% Too many broken Trainer",
      "Mon, Mar 1, 2027 8 h 1,000 g 850 g 150 g 85% Met both Trainer",
    ]
    expect trainer.send(Server.spreadsheet.all_days()).lines()[1..] == [
      "Asha,2027-03-01,Met both,850,150,1,1000,80,1,Trainer,480,480",
      "Asha,2027-03-02,Too many broken,850,150,1,1200,90,1,Trainer,480,480",
    ]
  })
}

test "a second change on one day starts from the first, and replaces it" with scenarios, test_tabs {
  play(() => {
    trainer = usual_workshop(past: List.filled(6, weighed(2_000, 0))).trainer
    set_ladder(Ladder { targets: [1_100, 1_600], whole_percent: 90 })

    tab = trainer.open_tab("/ladder")
    tab.click("Change the ladder")
    expect tab.value("Whole share") == "90"
    tab.type("Whole share", "85")
    tab.click("Save the ladder")
    tab.close()

    // Asha had reached rung 3, which has gone.
    wait(24h)
    sheet = trainer.open_tab("/weigh")
    sheet.click("Weigh Asha")
    expect sheet.is_visible("Rung 2: 1,600 g, at least 85% whole")
  })
}

test "a recorded day keeps its ladder, even if the server's clock is set back" with scenarios {
  play(() => {
    Workshop { trainer, asha_id, .. } = usual_workshop()
    for offset in -2..=0 { put_down(trainer, asha_id, day(offset), weighed(900, 100)) }
    move_clock(-24h)
    stricter = Ladder { ..three_rungs, whole_percent: 95 }
    reply = trainer.post_call(Server.ladders.set(Edit.of(some(three_rungs), some(stricter))))
    expect trainer.send(Server.spreadsheet.all_days()).lines().last()
      == "Asha,2027-03-01,Met both,900,100,1,1000,80,2,Trainer,480,480"
    expect reply.text_at("message")
      == "2027-03-01 has already been recorded, so the ladder can't be changed until that day. Check the server's clock."

    move_clock(24h)
    set_ladder(stricter)
    expect line_of(trainer, asha_id, day(1)).start.rung == 2
  })
}

test "the latest change stands, even if an earlier one was made by a fast clock" with scenarios {
  play(() => {
    Workshop { trainer, asha_id, .. } = usual_workshop()
    put_down(trainer, asha_id, day(0), :absent)
    move_clock(240h)
    set_ladder(Ladder { targets: [5_000], whole_percent: 95 })
    move_clock(-240h)
    latest = Ladder { targets: [700], whole_percent: 70 }
    set_ladder(latest)
    move_clock(each(24h, 264h))
    expect as_trainer().send(Server.ladders.current()).today == latest
  })
}

test "the ladder's form shows any target in full, at any width" with scenarios, test_tabs {
  set_time_limit(2m)
  play(() => {
    set_ladder(three_rungs)
    tab = as_trainer().open_tab("/ladder")
    tab.click("Change the ladder")
    expect widths_that_hide_grams(tab, ["Rung 3"]) == []
  })
}

test "a ladder's only rung can't be removed, and one that's added is no more than the largest weight"
    with scenarios, test_tabs {
  play(() => {
    set_ladder(Ladder { ..three_rungs, targets: [99_800] })
    tab = as_trainer().open_tab("/ladder")
    tab.click("Change the ladder")
    expect tab.is_disabled("Remove the top rung")
    tab.click("Add a rung")
    expect tab.value("Rung 2") == "100000"
  })
}

test "a rung is added 500 g above the top, until there are 30" with scenarios, test_tabs {
  play(() => {
    set_ladder(Ladder { ..three_rungs, targets: List.filled_by(29, i => 1_000 + 100 * i) })
    tab = as_trainer().open_tab("/ladder")
    tab.click("Change the ladder")
    tab.click("Add a rung")
    expect tab.value("Rung 30") == "4300" and tab.is_disabled("Add a rung")
  })
}
