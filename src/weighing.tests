import calls
import tasks
import test_tabs { BrowserTab, css }
import server/scenarios { anonymous, becomes_true, kill, move_clock, start, wait }
import ../share/climb
import ./helpers {
  added, as_trainer, day, first_entry, id_of, line_of, play, preview, put_down, put_down_past,
  revisions, set_ladder, sign_in_by_form, three_rungs, type_weights, usual_workshop, weigh_by_form,
  weighed, widths_that_hide_grams, Workshop,
}
import ./people
import ./progress
import ./roles { Role }

test "a correction or a late record works out the later days again" with scenarios {
  play(() => {
    past = [weighed(900, 100), :blank, :absent, weighed(900, 100)]
    Workshop { wen, asha_id, .. } = usual_workshop(past: past)
    expect line_of(wen, asha_id, day(0)).start == Standing { rung: 1, good_run: 2 }

    put_down(wen, asha_id, day(-3), weighed(900, 100))
    expect line_of(wen, asha_id, day(0)).start == Standing { rung: 2 }
    expect line_of(wen, asha_id, day(-1)).start == Standing { rung: 1, good_run: 2 }

    put_down(wen, asha_id, day(-3), weighed(100, 900))
    expect line_of(wen, asha_id, day(0)).start == Standing { rung: 1, good_run: 1 }

    put_down(wen, asha_id, day(-3), :blank)
    expect line_of(wen, asha_id, day(0)).start == Standing { rung: 1, good_run: 2 }
  })
}

test "a day that's saved three times counts once" with scenarios {
  play(() => {
    Workshop { trainer, asha_id, .. } = usual_workshop()
    for whole in [1_100, 1_200, 1_300] { put_down(trainer, asha_id, day(-1), weighed(whole, 0)) }
    expect line_of(trainer, asha_id, day(0)).start == Standing { rung: 1, good_run: 1 }
  })
}

test "a learner or a visitor can't see the sheet, or record anyone's day" with scenarios {
  play(() => {
    Workshop { asha, asha_id, .. } = usual_workshop()
    (_, bo_id) = added("Bo")
    recording = first_entry(each(copy asha_id, copy bo_id), day(0), weighed(5_000, 0))
    expect asha.send(recording) fails e
      and e.message == "Only a weigher or a trainer can record weights."
    expect asha.send(Server.weighing.sheet(none)) fails e and e.kind is :forbidden
    expect anonymous().send(recording) fails e and e.kind is :signed_out
  })
}

test "a weigher can go back a week, a trainer further, and nobody forward" with scenarios {
  play(() => {
    Workshop { wen, asha_id, .. } = usual_workshop()
    wen.send(first_entry(asha_id, day(-7), :absent))
    expect wen.send(first_entry(asha_id, day(-8), :absent)) fails e
      and e.message == "That day is more than a week ago, so only a trainer can change it."
    as_trainer().send(first_entry(asha_id, day(-8), :absent))
    expect as_trainer().send(first_entry(asha_id, day(1), :absent)) fails e
      and e.message == "That day hasn't come yet."
  })
}

test "nobody is weighed before there's a ladder" with scenarios {
  play(() => {
    expect as_trainer().send(first_entry(added("Asha").1, day(0), :absent)) fails e
      and e.message == "A trainer has to set the ladder first."
  })
}

test "only those in training are weighed, and a new weigher can't mend their own days"
    with scenarios {
  play(() => {
    Workshop { trainer, asha, asha_id, .. } = usual_workshop()
    (_, bo_id) = added("Bo")
    trainer.send(Server.people.set_role(asha_id, :weigher))
    trainer.send(Server.people.set_left(bo_id, true))
    trainer.send(Server.people.set_role(bo_id, :learner))
    expect asha.send(Server.weighing.sheet(none)).lines.is_empty()
    expect asha.send(first_entry(asha_id, day(-1), :absent)) fails e
      and e.message == "You can't record your own weights."
    expect asha.send(first_entry(bo_id, day(0), :absent)) fails e
      and e.message == "That person isn't in training."

    trainer.send(Server.people.set_left(bo_id, false))
    asha.send(first_entry(bo_id, day(0), :absent))
  })
}

test "only a learner goes back on the sheet when they're brought back" with scenarios {
  play(() => {
    set_ladder(three_rungs)
    role = each(Role.learner, Role.weigher, Role.trainer)
    (trainer, (_, id)) = (as_trainer(), added("Asha", role))
    for has_left in [true, false] { trainer.send(Server.people.set_left(id, has_left)) }
    names = trainer.send(Server.weighing.sheet(none)).lines.map(it => it.name)
    if role is :learner {
      expect names == ["Asha"]
    } else {
      expect names.is_empty()
      expect trainer.send(first_entry(id, day(0), :absent)) fails e
        and e.message == "That person isn't in training."
    }
  })
}

test "a short day is judged by its own target, and carries on a run if it meets that"
    with scenarios {
  play(() => {
    Workshop { asha, asha_id, .. } = usual_workshop()
    whole = each(425, 424)
    put_down_past(asha_id, [weighed(850, 150), weighed(whole, 75, minutes: 240), weighed(850, 150)])
    mine = asha.send(Server.progress.mine())
    second = mine.days[1].judged else panic("it was weighed")
    expect second.target == 500
    if whole == 425 {
      expect second.verdict is :met and mine.today?.standing == Standing { rung: 2 }
    } else {
      expect second.verdict is :slow and mine.today?.standing == Standing { rung: 1, good_run: 1 }
    }
  })
}

test "a time is judged and limited by the full day of its own date" with scenarios {
  play(() => {
    Workshop { wen, asha_id, .. } = usual_workshop()
    (_, bindu) = added("Bindu")
    (monday, tuesday) = (day(0), day(1))
    put_down(wen, bindu, monday, weighed(850, 150))
    set_ladder(Ladder { ..three_rungs, full_day: 360 })
    move_clock(24h)
    for date in [monday, tuesday] { put_down(wen, asha_id, date, weighed(450, 50, minutes: 180)) }
    judged = wen.send(Server.progress.of(asha_id)).days.filter_map(it => it.judged)
    expect judged.map(it => (it.verdict.label(), it.target))
      == [("Too short to count", 375), ("Met both", 500)]

    seven_hours = weighed(450, 50, minutes: 420)
    put_down(wen, asha_id, monday, seven_hours)
    expect put_down(wen, asha_id, tuesday, seven_hours) fails e
      and e.message == "That's longer than this day's full day of 6 h."
    put_down(wen, asha_id, tuesday, weighed(450, 50, minutes: 360))
    expect (revisions(asha_id, monday), revisions(asha_id, tuesday)) == (2, 2)

    seen = Seen.of(line_of(wen, asha_id, each(monday, tuesday)).slot)
    honest = wen.new_call(Server.weighing.record(seen, weighed(450, 50, minutes: 345)))
    forged = honest.body.replace(`"minutes":345`, `"minutes":` + each("0", "20", "-15", "735"))
    reply = wen.post("/_calls/weighing/record", forged)
    expect reply.status() == 400
      and reply.contains("Give the time in quarter hours, from 15 minutes up to the full day.")
  })
}

// ## Several people, and bad luck

test "of three weighers who record the same day at once, one succeeds" with scenarios {
  play(() => {
    set_ladder(three_rungs)
    (asha, weighers) = (added("Asha").1, ["Wen", "Xi", "Yan"].map(name => added(name, :weigher).0))
    simulate(only: [], () => {
      replies = tasks.map_index(
        3,
        i => weighers[i].post_call(first_entry(asha, day(0), weighed(900 + i, 0))),
      )
      expect replies.count(reply => reply.status() == 200) == 1
      winner = replies.find_where(reply => reply.status() == 200) else never
      expect line_of(weighers[0], asha, day(0)).slot.mark == weighed(900 + winner, 0)
    })
  })
}

test "of two corrections that are sent at once, one is saved" with scenarios {
  play(() => {
    set_ladder(three_rungs)
    trainer = as_trainer()
    _ = trainer.send(Server.people.add("Asha", "asha", :learner))
    asha = id_of(trainer, "Asha")
    trainer.send(first_entry(asha, day(0), :absent))
    seen = Seen.of(line_of(trainer, asha, day(0)).slot)
    simulate(only: [], () => {
      replies = tasks.map_index(
        2,
        i => trainer.post_call(Server.weighing.record(seen, weighed(900 + i, 0))),
      )
      winner = if replies[0].status() == 200 { 0 } else { 1 }
      expect replies[winner].status() == 200
        and replies[1 - winner].text_at("code") == "changed_elsewhere"
      saved = line_of(trainer, asha, day(0)).slot
      expect saved.mark == weighed(900 + winner, 0) and saved.revision == 2
    })
  })
}

test "a late save is refused, even if the day has been cleared since" with scenarios {
  play(() => {
    Workshop { trainer, asha_id, .. } = usual_workshop()
    put_down(trainer, asha_id, day(0), :absent)
    put_down(trainer, asha_id, day(0), :blank)
    expect trainer.send(first_entry(asha_id, day(0), :absent)) fails e
      and e.code == "changed_elsewhere"
  })
}

test "a weighing is saved once, even if the server crashes or its disk fails" with scenarios {
  play(() => {
    Workshop { wen, asha_id, .. } = usual_workshop()
    same_call = wen.with_header("idempotency-key", "first-weighing")
    _ = simulate(() => same_call.post_call(first_entry(asha_id, day(0), weighed(900, 100))))
    same_call.send(first_entry(asha_id, day(0), weighed(900, 100)))
    kill()
    start([])
    expect line_of(wen, asha_id, day(0)).slot.mark == weighed(900, 100)
      and revisions(asha_id, day(0)) == 1
  })
}

test "the server refuses weights that the form wouldn't send" with scenarios {
  play(() => {
    Workshop { wen, asha_id, .. } = usual_workshop()
    honest = wen.new_call(first_entry(asha_id, day(0), weighed(9_876, 0)))
    forged = honest.body.replace("9876", each("0", "-5", "100001"))
    expect wen.post("/_calls/weighing/record", forged).status() == 400
    expect wen.post("/_calls/weighing/record", honest.body).status() == 200
  })
}

// ## Through the page

test "a weigher fills in the sheet, which shows how each day went" with scenarios, test_tabs {
  play(() => {
    set_ladder(three_rungs)
    ids = ["Di", "Cy", "Bo", "Asha", "Ed"].map(name => added(name).1)
    good = weighed(1_000, 0)
    put_down_past(ids[3], [good, good])
    put_down_past(ids[2], [good, good, good, weighed(1, 1)])

    tab = added("Wen", :weigher).0.open_tab("/weigh")
    weigh_by_form(tab, "Asha", "800", "200")
    tab.click("Weigh Bo")
    expect tab.is_visible("Rung 2: 1,500 g, at least 80% whole")
    tab.click("Cancel")
    weigh_by_form(tab, "Bo", "1,599", "400")
    tab.type("Find a learner", "cy")
    expect becomes_true(2s, () => not tab.is_visible("Weigh Di"))
    weigh_by_form(tab, "Cy", "900", "0")
    tab.click("Weigh Di")
    tab.click("Mark absent")
    expect tab.texts(css(".tally p")) == ["3 weighed, 1 absent, 1 to go"]

    // Each row begins with the initial in its avatar.
    expect tab.texts(css("tbody tr")) == [
      "A Asha 8 h 1,000 g 800 g 200 g 80% Met both Up to rung 2 Change",
      "B Bo 8 h 1,500 g 1,599 g 400 g 79.9% Too many broken Down to rung 1 Change",
      "C Cy 8 h 1,000 g 900 g 0 g 100% Careful but slow Change",
      "D Di – 1,000 g – – – Absent Change",
      "E Ed – 1,000 g – – – Not recorded Weigh",
    ]
  })
}

test "the sheet shows each day's time, target and grams, even on a phone"
    with scenarios, test_tabs {
  play(() => {
    Workshop { wen, asha_id, .. } = usual_workshop()
    put_down(wen, asha_id, day(0), weighed(425, 75, minutes: 240))
    put_down(wen, added("Bo").1, day(0), weighed(900, 100, minutes: 225))
    put_down(wen, added("Cy").1, day(0), weighed(850, 149))
    tab = wen.open_tab("/weigh")
    tab.resize(390, 800)
    expect tab.texts(css("tbody tr")) == [
      "A Asha 4 h 500 g 425 g 75 g Met both Change",
      "B Bo 3 h 45 min 469 g 900 g 100 g Too short to count Change",
      "C Cy 8 h 1,000 g 850 g 149 g Careful but slow Change",
    ]
  })
}

test "a phone shows both weights in full once they've been typed" with scenarios, test_tabs {
  set_time_limit(2m)
  play(() => {
    wen = usual_workshop().wen
    tab = wen.open_tab("/weigh")
    tab.click("Weigh Asha")
    for width in [320, 360, 390] {
      tab.resize(width, 800)
      for (whole, broken) in [("1850", "1200"), ("100000", "18500")] {
        type_weights(tab, whole, broken)
        tab.focus("Time worked")
        expect not tab.overflows_horizontally("Whole grams")
        expect not tab.overflows_horizontally("Broken grams")
      }
    }
  })
}

test "the dialog shows any weight in full, at any width" with scenarios, test_tabs {
  set_time_limit(2m)
  play(() => {
    wen = usual_workshop().wen
    tab = wen.open_tab("/weigh")
    tab.click("Weigh Asha")
    expect widths_that_hide_grams(tab, ["Whole grams", "Broken grams"]) == []
  })
}

test "a weigher is told of a mistake before it's saved" with scenarios, test_tabs {
  play(() => {
    Workshop { wen, asha_id, .. } = usual_workshop()
    tab = wen.open_tab("/weigh")
    weigh_by_form(tab, "Asha", "0", "0")
    expect tab.is_visible("That's 0 g in all. If they didn't work, mark them absent.")
    type_weights(tab, each("-5", "1.2", "100001"), "100")
    tab.click("Save")
    expect tab.attribute("Whole grams", "aria-invalid") == "true"

    tab.type("Whole grams", "9000")
    expect tab.texts(css(".preview")) == ["9,100 g, 98.9% whole Met both"]
    tab.click("Save")
    expect tab.is_visible("Is 9,100 g right?")
    expect line_of(wen, asha_id, day(0)).slot.mark is :blank
    tab.click("Yes, save it")
    expect line_of(wen, asha_id, day(0)).slot.mark == weighed(9_000, 100)
  })
}

test "the preview counts the learner's run, so it shows a move before it's saved"
    with scenarios, test_tabs {
  play(() => {
    (good, broken) = (weighed(1_500, 0), weighed(1, 1))
    wen = usual_workshop(past: [good, good, good, good, good]).wen
    put_down_past(added("Bo").1, [good, good, good, broken])

    // Both are on rung 2, so the same weights differ only by the days before them.
    tab = wen.open_tab("/weigh")
    tab.click("Weigh Asha")
    expect preview(tab, "1200", "300") == "1,500 g, 80% whole Met both Up to rung 3"
    expect preview(tab, "1200", "299") == "1,499 g, 80% whole Careful but slow"
    expect preview(tab, "1199", "301") == "1,500 g, 79.9% whole Too many broken"
    tab.click("Cancel")

    tab.click("Weigh Bo")
    expect preview(tab, "1200", "300") == "1,500 g, 80% whole Met both"
    expect preview(tab, "1199", "301") == "1,500 g, 79.9% whole Too many broken Down to rung 1"
    tab.click("Save")

    // A correction takes the day's place, and isn't previewed as the day after it.
    tab.click("Change Bo")
    expect preview(tab, "1000", "500") == "1,500 g, 66.6% whole Too many broken Down to rung 1"
  })
}

test "a weigher has to confirm three times the learner's own target, but not a gram less"
    with scenarios, test_tabs {
  play(() => {
    Workshop { wen, asha_id, .. } = usual_workshop(past: List.filled(3, weighed(1_000, 0)))
    tab = wen.open_tab("/weigh")
    weigh_by_form(tab, "Asha", "4000", "500")
    expect tab.is_visible("Is 4,500 g right?")
    expect tab.is_visible("That's far above Asha's target of 1,500 g.")
    tab.press("escape")
    expect revisions(asha_id, day(0)) == 0

    tab.type("Broken grams", "499")
    tab.click("Save")
    expect line_of(wen, asha_id, day(0)).slot.mark == weighed(4_000, 499)
  })
}

test "the dialog starts at the full day, and its target and preview follow the time"
    with scenarios, test_tabs {
  play(() => {
    Workshop { wen, asha_id, .. } = usual_workshop(ladder: Ladder { ..three_rungs, full_day: 420 })
    tab = wen.open_tab("/weigh")
    weigh_by_form(tab, "Asha", "850", "150")
    expect line_of(wen, asha_id, day(0)).slot.mark == weighed(850, 150, minutes: 420)

    tab.click("Change Asha")
    choices = tab.texts(css("dialog option"))
    expect (choices.size, choices.first(), choices.last()) == (28, "7 h (full day)", "15 min")
    tab.type("Time worked", "5 h")
    expect tab.is_visible("Rung 1: 715 g in 5 h, at least 80% whole")
    expect preview(tab, "600", "115") == "715 g, 83.9% whole Met both"
    expect preview(tab, "600", "114") == "714 g, 84% whole Careful but slow"
    tab.type("Time worked", "3 h 30 min")
    expect preview(tab, "450", "50") == "500 g, 90% whole Met both"
    tab.type("Time worked", "3 h 15 min")
    expect tab.is_visible("Rung 1: 465 g in 3 h 15 min, at least 80% whole")
    expect preview(tab, "450", "50") == "500 g, 90% whole Too short to count"
    tab.click("Save")

    // Mending a weight keeps the time that was recorded.
    tab.click("Change Asha")
    tab.type("Broken grams", "60")
    tab.click("Save")
    expect line_of(wen, asha_id, day(0)).slot.mark == weighed(450, 60, minutes: 195)
  })
}

test "an open dialog follows a full day that's mended before the first weighing"
    with scenarios, test_tabs {
  play(() => {
    Workshop { wen, asha_id, .. } = usual_workshop()
    tab = wen.open_tab("/weigh")
    tab.click("Weigh Asha")
    expect preview(tab, "850", "150") == "1,000 g, 85% whole Met both"
    full_day = each(360, 600)
    set_ladder(Ladder { ..three_rungs, full_day })
    wait(5s)
    tab.click("Save")
    expect line_of(wen, asha_id, day(0)).slot.mark == weighed(850, 150, minutes: full_day)
  })
}

test "changing only the time is a correction, under all of their rules" with scenarios, test_tabs {
  play(() => {
    past = [weighed(850, 150), weighed(425, 75), weighed(850, 150)]
    Workshop { wen, asha, asha_id, .. } = usual_workshop(past: past)
    (xi, _) = added("Xi", :weigher)
    expect line_of(wen, asha_id, day(0)).start.rung == 1
    (first, second) = (wen.open_tab("/weigh?date={day(-2)}"), xi.open_tab("/weigh?date={day(-2)}"))
    for tab in [first, second] { tab.click("Change Asha") }
    first.type("Time worked", "4 h")
    first.click("Save")
    expect line_of(wen, asha_id, day(0)).start.rung == 2

    wait(each(0s, 5s))
    second.click("Save")
    expect becomes_true(
      5s,
      () => second.has_text(css("dialog"), "Wen put down: 425 g whole, 75 g broken, in 4 h."),
    )
    saved = line_of(wen, asha_id, day(-2)).slot
    expect saved.mark == weighed(425, 75, minutes: 240) and saved.revision == 2
    expect asha.send(Server.weighing.record(Seen.of(saved), weighed(425, 75, minutes: 120))) fails e
      and e.kind is :forbidden

    log = asha.open_tab("/")
    log.click("Corrected")
    [before, after] = log.texts(css("ol.list li")) else panic("there are two entries")
    expect before.starts_with("425 g whole, 75 g broken, in 8 h Trainer")
    expect after.starts_with("425 g whole, 75 g broken, in 4 h Wen")
  })
}

test "a weigher corrects an earlier day, until it's over a week old" with scenarios, test_tabs {
  play(() => {
    Workshop { wen, asha_id, .. } = usual_workshop(past: [weighed(900, 100)])
    tab = wen.open_tab("/weigh")
    expect tab.is_disabled("The day after")
    tab.click("The day before")
    tab.click("Change Asha")
    expect tab.value("Whole grams") == "900" and tab.value("Broken grams") == "100"
    tab.click("Clear")
    expect line_of(wen, asha_id, day(-1)).slot.mark is :blank

    tab.type("Day", "{day(-8)}")
    expect tab.has_text(css(".alert"), "only a trainer") and not tab.is_visible("Weigh Asha")
  })
}

test "a weighing is saved once, whatever the network does" with scenarios, test_tabs {
  play(() => {
    Workshop { wen, asha_id, .. } = usual_workshop()
    tab = wen.open_tab("/weigh")
    tab.set_network(
      each(:lost_request(1), :lost_reply(1), :repeat(5s)),
      only: "/_calls/weighing/record",
    )
    weigh_by_form(tab, "Asha", "900", "100")
    wait(45s)
    expect revisions(asha_id, day(0)) == 1 and tab.count(css("dialog")) == 0
  })
}

test "a weigher who is overtaken sees the other's weights before replacing them"
    with scenarios, test_tabs {
  play(() => {
    Workshop { wen, asha_id, .. } = usual_workshop()
    (xi, _) = added("Xi", :weigher)
    tab = wen.open_tab("/weigh")
    tab.click("Weigh Asha")
    type_weights(tab, "900", "100")
    put_down(xi, asha_id, day(0), weighed(500, 50))
    wait(each(0s, 5s))
    tab.click("Save")
    expect line_of(wen, asha_id, day(0)).slot.mark == weighed(500, 50)
    expect becomes_true(
      5s,
      () => tab.has_text(css("dialog"), "Xi put down: 500 g whole, 50 g broken, in 8 h."),
    )

    wait(1s)
    tab.click("Save")
    expect line_of(wen, asha_id, day(0)).slot.mark == weighed(900, 100)
  })
}

test "a dialog that's opened from a stale sheet doesn't replace an unseen entry"
    with scenarios, test_tabs {
  play(() => {
    Workshop { wen, asha_id, .. } = usual_workshop()
    tab = wen.open_tab("/weigh")
    tab.set_network(:offline)
    put_down(as_trainer(), asha_id, day(0), weighed(500, 50))
    tab.click("Weigh Asha")
    type_weights(tab, "900", "100")
    if each(false, true) { move_clock(24h) }
    wait(each(1s, 40s))
    tab.set_network(:ok)
    wait(each(0s, 20s))
    button = each("Save", "Mark absent")
    tab.click(button)
    expect line_of(wen, asha_id, day(0)).slot.mark == weighed(500, 50)
    expect becomes_true(5s, () => tab.has_text(css("dialog"), "Trainer put down: 500 g whole"))

    wait(1s)
    tab.click(button)
    expect line_of(wen, asha_id, day(0)).slot.mark
      == if button == "Save" { weighed(900, 100) } else { :absent }
  })
}

test "weights that are typed just before midnight are saved on their own day"
    with scenarios, test_tabs {
  play(() => {
    wait(14h + 58m)
    Workshop { wen, asha_id, .. } = usual_workshop()
    tab = wen.open_tab("/weigh")
    tab.click("Weigh Asha")
    type_weights(tab, "900", "100")
    wait(3m)
    tab.click("Save")
    expect revisions(asha_id, day(0)) == 1 and revisions(asha_id, day(1)) == 0
    expect tab.is_visible("Tuesday, March 2, 2027") and tab.is_visible("Weigh Asha")
  })
}

test "Back doesn't move the weights that are being typed to another day" with scenarios, test_tabs {
  play(() => {
    Workshop { wen, asha_id, .. } = usual_workshop()
    tab = wen.open_tab("/weigh?date={day(-1)}")
    tab.click("Weigh")
    tab.click("Weigh Asha")
    type_weights(tab, "900", "100")
    tab.back()
    wait(1s)
    tab.click("Save")
    expect (revisions(asha_id, day(-1)), revisions(asha_id, day(0))) == (0, 1)
  })
}

test "a sheet that was reloaded during a weighing still turns with the day"
    with scenarios, test_tabs {
  play(() => {
    Workshop { wen, asha_id, .. } = usual_workshop()
    tab = wen.open_tab("/weigh")
    tab.click("Weigh Asha")
    tab.reload()
    move_clock(24h)
    wait(5s)
    weigh_by_form(tab, "Asha", "900", "100")
    expect (revisions(asha_id, day(0)), revisions(asha_id, day(1))) == (0, 1)
  })
}

test "a slow save doesn't close the next learner's dialog" with scenarios, test_tabs {
  play(() => {
    Workshop { wen, asha_id, .. } = usual_workshop()
    _ = added("Bo")
    tab = wen.open_tab("/weigh")
    mark_absent_without_waiting(tab, "Asha")
    tab.click("Weigh Bo")
    tab.type("Whole grams", "777")
    wait(10s)
    expect revisions(asha_id, day(0)) == 1
    expect tab.texts(css("dialog h2")) == ["Bo"] and tab.value("Whole grams") == "777"
  })
}

fn mark_absent_without_waiting(tab: BrowserTab, name: Str) {
  tab.set_network(:late_request(5s), only: "/_calls/weighing/record")
  tab.click("Weigh {name}")
  tab.click("Mark absent")
  tab.click("Cancel")
}

type Interruption = back | next_day | learner_leaves_and_returns | another_is_weighed | outage
type Interruptions = List<Interruption> where it.size <= 3

fn leave_and_return(learner_id: Str) {
  for has_left in [true, false] {
    as_trainer().send(Server.people.set_left(learner_id, has_left))
    wait(3s)
  }
}

fn interrupt(tab: BrowserTab, learner_id: Str, other_id: Str, interruption: Interruption) {
  match interruption {
    :back => if tab.address() == "/weigh" { tab.back() }
    :next_day => move_clock(24h)
    :learner_leaves_and_returns => leave_and_return(learner_id)
    :another_is_weighed => put_down(as_trainer(), other_id, day(0), weighed(500, 50))
    :outage => {
      tab.set_network(:offline)
      wait(10s)
      tab.set_network(:ok)
    }
  }

  wait(3s)
}

test "whatever happens behind a dialog, its weights are saved for its own learner and day" (
  interruptions: Interruptions,
  follows_slow_save: Bool,
) with scenarios, test_tabs {
  set_time_limit(2m)
  play(() => {
    Workshop { wen, asha_id, .. } = usual_workshop()
    (_, bo) = added("Bo")
    tab = wen.open_tab("/weigh?date={day(-1)}")
    tab.click("Weigh")
    if follows_slow_save { mark_absent_without_waiting(tab, "Bo") }
    tab.click("Weigh Asha")
    tab.type("Whole grams", "900")
    wait(6s)
    for interruption in interruptions { interrupt(tab, asha_id, bo, interruption) }
    tab.type("Broken grams", "100")
    tab.click("Save")
    expect wen.send(Server.progress.of(asha_id)).days.map(it => (it.date, it.entry.mark))
      == [(day(0), weighed(900, 100))]
    expect tab.count(css("dialog")) == 0
  })
}

// Each of these ends on today's sheet.
type Detour = cancel | reload_in_dialog | learner_leaves_in_dialog | yesterday_and_back | dated_link
type Detours = List<Detour> where it.size <= 3

test "however today's sheet was reached, it turns with the day" (detours: Detours)
    with scenarios, test_tabs {
  set_time_limit(2m)
  play(() => {
    Workshop { wen, asha_id, .. } = usual_workshop()
    tab = wen.open_tab("/weigh")
    for detour in detours {
      match detour {
        :cancel => for button in ["Weigh Asha", "Cancel"] { tab.click(button) }
        :reload_in_dialog => {
          tab.click("Weigh Asha")
          tab.reload()
        }
        :learner_leaves_in_dialog => {
          tab.click("Weigh Asha")
          leave_and_return(asha_id)
          tab.press("escape")
        }
        :yesterday_and_back => for button in ["The day before", "The day after"] {
          tab.click(button)
        }
        :dated_link => tab.visit("/weigh?date={day(0)}")
      }
    }

    move_clock(24h)
    expect becomes_true(5s, () => tab.is_visible("Tuesday, March 2, 2027"))
  })
}

// ## When everyone stops early

// The minutes at which this button's dialog starts.
fn starting_time(tab: BrowserTab, button: Str) -> Text {
  tab.click(button)
  minutes = tab.value("Time worked")
  tab.click("Cancel")
  minutes
}

test "the sheet's time starts the dialogs of those who aren't recorded, and saves nothing"
    with scenarios, test_tabs {
  play(() => {
    Workshop { wen, asha_id, .. } = usual_workshop()
    ((_, bindu), (_, cy)) = (added("Bindu"), added("Cy"))
    put_down(wen, asha_id, day(0), weighed(850, 150))
    put_down(wen, cy, day(0), :absent)
    tab = wen.open_tab("/weigh")
    tab.type("Everyone worked", "5 h")
    expect ["Change Asha", "Weigh Bindu", "Change Cy"].map(it => starting_time(tab, it))
      == ["480", "300", "480"]
    expect line_of(wen, asha_id, day(0)).slot.mark == weighed(850, 150)
    expect [asha_id, copy bindu, cy].map(id => revisions(id, day(0))) == [1, 0, 1]

    weigh_by_form(tab, "Bindu", "1,875", "0")
    expect tab.is_visible("That's far above Bindu's target of 625 g in 5 h.")
    tab.press("escape")
    expect tab.is_visible("Rung 1: 625 g in 5 h, at least 80% whole")
    tab.type("Whole grams", "1,874")
    worked_on = each(false, true)
    if worked_on { tab.type("Time worked", "8 h (full day)") }
    tab.click("Save")
    expect line_of(wen, bindu, day(0)).slot.mark
      == weighed(1_874, 0, minutes: if worked_on { 480 } else { 300 })
    expect tab.value("Everyone worked") == "300"
  })
}

test "the sheet's time stays with its own day and its own weigher" with scenarios, test_tabs {
  play(() => {
    wen = usual_workshop().wen
    (xi, _) = added("Xi", :weigher)
    (tab, other) = (wen.open_tab("/weigh"), xi.open_tab("/weigh"))
    tab.type("Everyone worked", "5 h")
    wait(5s)
    expect starting_time(other, "Weigh Asha") == "480"
    tab.click("The day before")
    expect starting_time(tab, "Weigh Asha") == "480" and tab.value("Everyone worked") == "480"
    for button in ["The day after", "Ladder", "Weigh"] { tab.click(button) }
    expect starting_time(tab, "Weigh Asha") == "300"
  })
}

test "the sheet's time outlasts a reload, so a good short day still counts"
    with scenarios, test_tabs {
  play(() => {
    wen = usual_workshop(past: [weighed(1_000, 0), weighed(1_000, 0)]).wen
    tab = wen.open_tab("/weigh")
    tab.type("Everyone worked", "5 h")
    tab.reload()
    expect tab.value("Everyone worked") == "300"
    tab.click("Weigh Asha")
    expect tab.value("Time worked") == "300"
    expect tab.is_visible("Rung 1: 625 g in 5 h, at least 80% whole")
    type_weights(tab, "650", "50")
    tab.click("Save")
    expect tab.texts(css("tbody .badge")) == ["Met both", "Up to rung 2"]
  })
}

test "after a reload, the sheet's time is still just that day's" with scenarios, test_tabs {
  play(() => {
    wen = usual_workshop().wen
    tab = wen.open_tab("/weigh")
    tab.type("Everyone worked", "5 h")
    tab.reload()
    tab.click("The day before")
    expect tab.value("Everyone worked") == "480"
    tab.click("Today")
    expect tab.value("Everyone worked") == "300"

    move_clock(24h)
    if each(false, true) { tab.reload() }
    wait(5s)
    expect tab.is_visible("Tuesday, March 2, 2027") and tab.value("Everyone worked") == "480"
  })
}

test "the next weigher to use a tab doesn't get its sheet's time" with scenarios, test_tabs {
  play(() => {
    Workshop { trainer, wen, .. } = usual_workshop()
    _ = added("Xi", :weigher)
    tab = wen.open_tab("/weigh")
    tab.type("Everyone worked", "5 h")
    tab.reload()
    expect tab.value("Everyone worked") == "300"

    // A session can also end with no sign-out.
    if each(false, true) {
      tab.click("Sign out")
    } else {
      trainer.send(Server.people.set_left(id_of(trainer, "Wen"), true))
      tab.reload()
    }

    sign_in_by_form(tab, "xi", "a-password")
    expect tab.value("Everyone worked") == "480"
    tab.reload()
    expect tab.value("Everyone worked") == "480" and starting_time(tab, "Weigh Asha") == "480"
  })
}

type Overnight = left_open | reloaded | back | link

test "the sheet's time doesn't carry over midnight, however the sheet is reached"
    with scenarios, test_tabs {
  play(() => {
    wen = usual_workshop().wen
    (tab, way) = (wen.open_tab("/weigh"), Overnight.all[each(0..4)])
    tab.type("Everyone worked", "5 h")
    if way is :back | :link { tab.click("Ladder") }
    move_clock(24h)
    match way {
      :left_open => {}
      :reloaded => tab.reload()
      :back => tab.back()
      :link => tab.click("Weigh")
    }

    wait(5s)
    expect tab.is_visible("Tuesday, March 2, 2027") and tab.value("Everyone worked") == "480"
    expect starting_time(tab, "Weigh Asha") == "480"
  })
}

test "a dialog that's open at midnight keeps its own sheet's time" with scenarios, test_tabs {
  play(() => {
    Workshop { wen, asha_id, .. } = usual_workshop()
    tab = wen.open_tab("/weigh")
    tab.type("Everyone worked", "5 h")
    tab.click("Weigh Asha")
    move_clock(24h)
    wait(5s)
    expect preview(tab, "600", "25") == "625 g, 96% whole Met both"
    tab.click("Save")
    expect line_of(wen, asha_id, day(0)).slot.mark == weighed(600, 25, minutes: 300)
    expect starting_time(tab, "Weigh Asha") == "480"
  })
}

test "a sheet's time is dropped if the full day is mended to be shorter" with scenarios, test_tabs {
  play(() => {
    wen = usual_workshop().wen
    tab = wen.open_tab("/weigh")
    tab.type("Everyone worked", "7 h")
    tab.focus("Find a learner")
    set_ladder(Ladder { ..three_rungs, full_day: 360 })
    wait(5s)
    expect tab.value("Everyone worked") == "360" and starting_time(tab, "Weigh Asha") == "360"
  })
}

type SheetStep = set_time(is_five_hours: Bool) | reload | turn_sheet | next_day | next_weigher
type SheetSteps = List<SheetStep> where it.size <= 6

// After each step, the sheet has to have the last time that its weigher set for its day since they
// signed in, or else the full day.
fn check_sheet_time_after_each(steps: [SheetStep]) {
  play(() => {
    wen = usual_workshop().wen
    _ = added("Xi", :weigher)
    tab = wen.open_tab("/weigh")
    var times = Map<Int, Text>(), today = 0, shown = 0, is_wen = true
    for step in steps {
      match step {
        :set_time(is_five_hours) => {
          tab.type("Everyone worked", if is_five_hours { "5 h" } else { "6 h" })
          times[shown] = if is_five_hours { "300" } else { "360" }
        }
        :reload => tab.reload()
        :turn_sheet => {
          tab.click(if shown == today { "The day before" } else { "Today" })
          shown = if shown == today { today - 1 } else { today }
        }
        :next_day => {
          move_clock(24h)
          if shown == today { shown += 1 }
          today += 1
        }
        :next_weigher => {
          tab.click("Sign out")
          is_wen = not is_wen
          sign_in_by_form(tab, if is_wen { "wen" } else { "xi" }, "a-password")
          times.clear()
          shown = today
        }
      }

      wait(5s)
      minutes = times.get(shown) else "480"
      expect tab.value("Day") == "{day(shown)}" and tab.value("Everyone worked") == minutes
      expect starting_time(tab, "Weigh Asha") == minutes
    }
  })
}

test "a sheet has just the time that its weigher set for its day" (steps: SheetSteps)
    with scenarios, test_tabs {
  set_time_limit(2m)
  check_sheet_time_after_each(steps)
}

// Generated steps seldom give two days a time.
test "each day's sheet keeps its own time, until its weigher signs out" with scenarios, test_tabs {
  check_sheet_time_after_each([
    :set_time(true), :turn_sheet, :set_time(false), :reload, :turn_sheet, :next_day, :reload,
    :turn_sheet, :next_weigher, :turn_sheet, :set_time(false), :next_weigher, :turn_sheet,
  ])
}

test "the sheet's time stays in its own tab" with scenarios, test_tabs {
  play(() => {
    wen = usual_workshop().wen
    wen.open_tab("/weigh").type("Everyone worked", "5 h")
    expect wen.open_tab("/weigh").value("Everyone worked") == "480"
  })
}
