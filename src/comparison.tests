import server/scenarios
import ./account { as_trainer }
import ./ladders { set_ladder, three_rungs }
import ./main { play }
import ./people { added }
import ./progress
import ./weighing { day, put_down, weighed }

test "a learner is sent nothing about everyone else, unless they become a weigher" with scenarios {
  play(() => {
    set_ladder(three_rungs)
    (trainer, (asha, id)) = (as_trainer(), added("Asha"))
    put_down(trainer, id, day(0), weighed(700, 300))
    put_down(trainer, added("Bindu").1, day(0), weighed(600, 400))
    expect asha.send(Server.progress.mine()).others.is_empty()
    expect asha.send(Server.progress.of(id)).others.is_empty()

    trainer.send(Server.people.set_role(id, :weigher))
    expect account.signed_in("asha").send(Server.progress.mine()).others
      == [Others { date: day(0), whole: 600, broken: 400 }]
  })
}

test "everyone else's grams can add up to more than one person's may" with scenarios {
  play(() => {
    set_ladder(three_rungs)
    (trainer, ids) = (as_trainer(), ["Asha", "Bindu", "Chitra"].map(name => added(name).1))
    for id in ids { put_down(trainer, id, day(0), weighed(100_000, 100_000)) }
    expect trainer.send(Server.progress.of(ids[0])).others
      == [Others { date: day(0), whole: 200_000, broken: 200_000 }]
  })
}
