// Recording a day, as the server sees it. The page's side is in sheet_table.tests,
// weigh_dialog.tests, sheet_time.tests and midnight.tests.
import tasks
import server/scenarios { anonymous, kill, move_clock, start }
import ./helpers {
  added, as_trainer, day, first_entry, id_of, line_of, play, put_down, put_down_past, revisions,
  set_ladder, three_rungs, usual_workshop, weighed, Workshop,
}
import ./people
import ./progress
import ./roles { Role }

test "a correction or a late record works out the later days again" with scenarios {
  play(() => {
    past = [weighed(900, 100), :blank, :absent, weighed(900, 100)]
    Workshop { wen, asha_id, .. } = usual_workshop(past: past)
    expect line_of(wen, asha_id, day(0)).start == Standing { rung: 1, good_run: 2 }

    put_down(wen, asha_id, day(-3), weighed(900, 100))
    expect line_of(wen, asha_id, day(0)).start == Standing { rung: 2 }
    expect line_of(wen, asha_id, day(-1)).start == Standing { rung: 1, good_run: 2 }

    put_down(wen, asha_id, day(-3), weighed(100, 900))
    expect line_of(wen, asha_id, day(0)).start == Standing { rung: 1, good_run: 1 }

    put_down(wen, asha_id, day(-3), :blank)
    expect line_of(wen, asha_id, day(0)).start == Standing { rung: 1, good_run: 2 }
  })
}

test "a day that's saved three times counts once" with scenarios {
  play(() => {
    Workshop { trainer, asha_id, .. } = usual_workshop()
    for whole in [1_100, 1_200, 1_300] { put_down(trainer, asha_id, day(-1), weighed(whole, 0)) }
    expect line_of(trainer, asha_id, day(0)).start == Standing { rung: 1, good_run: 1 }
  })
}

test "a learner or a visitor can't see the sheet, or record anyone's day" with scenarios {
  play(() => {
    Workshop { asha, asha_id, .. } = usual_workshop()
    (_, bo_id) = added("Bo")
    recording = first_entry(each(copy asha_id, copy bo_id), day(0), weighed(5_000, 0))
    expect asha.send(recording) fails e
      and e.message == "Only a weigher or a trainer can record weights."
    expect asha.send(Server.weighing.sheet(none)) fails e and e.kind is :forbidden
    expect anonymous().send(recording) fails e and e.kind is :signed_out
  })
}

test "a weigher can go back a week, a trainer further, and nobody forward" with scenarios {
  play(() => {
    Workshop { wen, asha_id, .. } = usual_workshop()
    wen.send(first_entry(asha_id, day(-7), :absent))
    expect wen.send(first_entry(asha_id, day(-8), :absent)) fails e
      and e.message == "That day is more than a week ago, so only a trainer can change it."
    as_trainer().send(first_entry(asha_id, day(-8), :absent))
    expect as_trainer().send(first_entry(asha_id, day(1), :absent)) fails e
      and e.message == "That day hasn't come yet."
  })
}

test "nobody is weighed before there's a ladder" with scenarios {
  play(() => {
    expect as_trainer().send(first_entry(added("Asha").1, day(0), :absent)) fails e
      and e.message == "A trainer has to set the ladder first."
  })
}

test "only those in training are weighed, and a new weigher can't mend their own days"
    with scenarios {
  play(() => {
    Workshop { trainer, asha, asha_id, .. } = usual_workshop()
    (_, bo_id) = added("Bo")
    trainer.send(Server.people.set_role(asha_id, :weigher))
    trainer.send(Server.people.set_left(bo_id, true))
    trainer.send(Server.people.set_role(bo_id, :learner))
    expect asha.send(Server.weighing.sheet(none)).lines.is_empty()
    expect asha.send(first_entry(asha_id, day(-1), :absent)) fails e
      and e.message == "You can't record your own weights."
    expect asha.send(first_entry(bo_id, day(0), :absent)) fails e
      and e.message == "That person isn't in training."

    trainer.send(Server.people.set_left(bo_id, false))
    asha.send(first_entry(bo_id, day(0), :absent))
  })
}

test "only a learner goes back on the sheet when they're brought back" with scenarios {
  play(() => {
    set_ladder(three_rungs)
    role = each(Role.learner, Role.weigher, Role.trainer)
    (trainer, (_, id)) = (as_trainer(), added("Asha", role))
    for has_left in [true, false] { trainer.send(Server.people.set_left(id, has_left)) }
    names = trainer.send(Server.weighing.sheet(none)).lines.map(it => it.name)
    if role is :learner {
      expect names == ["Asha"]
    } else {
      expect names.is_empty()
      expect trainer.send(first_entry(id, day(0), :absent)) fails e
        and e.message == "That person isn't in training."
    }
  })
}

test "a short day is judged by its own target, and carries on a run if it meets that"
    with scenarios {
  play(() => {
    Workshop { asha, asha_id, .. } = usual_workshop()
    whole = each(425, 424)
    put_down_past(asha_id, [weighed(850, 150), weighed(whole, 75, minutes: 240), weighed(850, 150)])
    mine = asha.send(Server.progress.mine())
    second = mine.days[1].judged else panic("it was weighed")
    expect second.target == 500
    if whole == 425 {
      expect second.verdict is :met and mine.today?.standing == Standing { rung: 2 }
    } else {
      expect second.verdict is :slow and mine.today?.standing == Standing { rung: 1, good_run: 1 }
    }
  })
}

test "a time is judged and limited by the full day of its own date" with scenarios {
  play(() => {
    Workshop { wen, asha_id, .. } = usual_workshop()
    (_, bindu) = added("Bindu")
    (monday, tuesday) = (day(0), day(1))
    put_down(wen, bindu, monday, weighed(850, 150))
    set_ladder(Ladder { ..three_rungs, full_day: 360 })
    move_clock(24h)
    for date in [monday, tuesday] { put_down(wen, asha_id, date, weighed(450, 50, minutes: 180)) }
    judged = wen.send(Server.progress.of(asha_id)).days.filter_map(it => it.judged)
    expect judged.map(it => (it.verdict.label(), it.target))
      == [("Too short to count", 375), ("Met both", 500)]

    seven_hours = weighed(450, 50, minutes: 420)
    put_down(wen, asha_id, monday, seven_hours)
    expect put_down(wen, asha_id, tuesday, seven_hours) fails e
      and e.message == "That's longer than this day's full day of 6 h."
    put_down(wen, asha_id, tuesday, weighed(450, 50, minutes: 360))
    expect (revisions(asha_id, monday), revisions(asha_id, tuesday)) == (2, 2)

    seen = Seen.of(line_of(wen, asha_id, each(monday, tuesday)).slot)
    honest = wen.new_call(Server.weighing.record(seen, weighed(450, 50, minutes: 345)))
    forged = honest.body.replace(`"minutes":345`, `"minutes":` + each("0", "20", "-15", "735"))
    reply = wen.post("/_calls/weighing/record", forged)
    expect reply.status() == 400
      and reply.contains("Give the time in quarter hours, from 15 minutes up to the full day.")
  })
}

// ## Several people, and bad luck

test "of three weighers who record the same day at once, one succeeds" with scenarios {
  play(() => {
    set_ladder(three_rungs)
    (asha, weighers) = (added("Asha").1, ["Wen", "Xi", "Yan"].map(name => added(name, :weigher).0))
    simulate(only: [], () => {
      replies = tasks.map_index(
        3,
        i => weighers[i].post_call(first_entry(asha, day(0), weighed(900 + i, 0))),
      )
      expect replies.count(reply => reply.status() == 200) == 1
      winner = replies.find_where(reply => reply.status() == 200) else never
      expect line_of(weighers[0], asha, day(0)).slot.mark == weighed(900 + winner, 0)
    })
  })
}

test "of two corrections that are sent at once, one is saved" with scenarios {
  play(() => {
    set_ladder(three_rungs)
    trainer = as_trainer()
    _ = trainer.send(Server.people.add("Asha", "asha", :learner))
    asha = id_of(trainer, "Asha")
    trainer.send(first_entry(asha, day(0), :absent))
    seen = Seen.of(line_of(trainer, asha, day(0)).slot)
    simulate(only: [], () => {
      replies = tasks.map_index(
        2,
        i => trainer.post_call(Server.weighing.record(seen, weighed(900 + i, 0))),
      )
      winner = if replies[0].status() == 200 { 0 } else { 1 }
      expect replies[winner].status() == 200
        and replies[1 - winner].text_at("code") == "changed_elsewhere"
      saved = line_of(trainer, asha, day(0)).slot
      expect saved.mark == weighed(900 + winner, 0) and saved.revision == 2
    })
  })
}

test "a late save is refused, even if the day has been cleared since" with scenarios {
  play(() => {
    Workshop { trainer, asha_id, .. } = usual_workshop()
    put_down(trainer, asha_id, day(0), :absent)
    put_down(trainer, asha_id, day(0), :blank)
    expect trainer.send(first_entry(asha_id, day(0), :absent)) fails e
      and e.code == "changed_elsewhere"
  })
}

test "a weighing is saved once, even if the server crashes or its disk fails" with scenarios {
  play(() => {
    Workshop { wen, asha_id, .. } = usual_workshop()
    same_call = wen.with_header("idempotency-key", "first-weighing")
    _ = simulate(() => same_call.post_call(first_entry(asha_id, day(0), weighed(900, 100))))
    same_call.send(first_entry(asha_id, day(0), weighed(900, 100)))
    kill()
    start([])
    expect line_of(wen, asha_id, day(0)).slot.mark == weighed(900, 100)
      and revisions(asha_id, day(0)) == 1
  })
}

test "the server refuses weights that the form wouldn't send" with scenarios {
  play(() => {
    Workshop { wen, asha_id, .. } = usual_workshop()
    honest = wen.new_call(first_entry(asha_id, day(0), weighed(9_876, 0)))
    forged = honest.body.replace("9876", each("0", "-5", "100001"))
    expect wen.post("/_calls/weighing/record", forged).status() == 400
    expect wen.post("/_calls/weighing/record", honest.body).status() == 200
  })
}
