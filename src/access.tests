import calls { Seen }
import server/access_test { Customer }
import server/scenarios { anonymous }
import server/two_worlds
import ./helpers {
  added, as_trainer, day, first_entry, line_of, play, put_down, put_down_past, set_ladder, set_zone,
  three_rungs, weighed,
}
import ./people
import ./weighing

// This fails if a learner can see or change what's another's, or if anyone can use what's above
// their role. It finds each export by itself.
test "each route keeps learners apart" with scenarios {
  set_time_limit(5m)
  access_test.run(play_in_workshop, set_up_users, [
    :shared("/_calls/account/use_slip"),
    :shared("/_calls/ladders/current"),
  ])
}

// This plays a scene twice, changing only a secret, and fails if any route then sends an outsider
// something different.
test "a learner can't tell whether another was weighed, or how it went" with scenarios {
  set_time_limit(5m)
  two_worlds.run(play_in_workshop, worlds => {
    (trainer, (_, asha_id), (bo, bo_id)) = (as_trainer(), added("Asha"), added("Bo"))
    trainer.send(first_entry(bo_id, day(0), weighed(700, 300)))
    _ = worlds.secretly(owner: trainer, outsiders: [copy bo, anonymous()], () => {
      trainer.post_call(first_entry(asha_id, day(0), weighed(900, 100)))
    })

    expect bo.send(first_entry(asha_id, day(0), :absent)) fails e and e.kind is :forbidden
  })
}

// Bo's own day is never corrected, and he stays on rung 1. So all that happens to Asha happens to
// nobody else in the class, and a count or a flag about the class would differ.
test "a learner can't tell that another was corrected, absent, raised or lowered" with scenarios {
  set_time_limit(5m)
  two_worlds.run(play_in_workshop, worlds => {
    (trainer, (_, asha_id), (bo, bo_id)) = (as_trainer(), added("Asha"), added("Bo"))
    trainer.send(first_entry(bo_id, day(0), weighed(900, 0)))
    (good, broken) = (weighed(2_000, 0), weighed(1, 1))
    _ = worlds.secretly(owner: trainer, outsiders: [bo, anonymous()], () => {
      put_down_past(asha_id, [good, good, good, good, good, good, broken, broken, :absent, good])
      put_down(trainer, asha_id, day(-1), :blank)
      put_down(trainer, asha_id, day(0), good)
      seen = Seen.of(line_of(trainer, asha_id, day(0)).slot)
      trainer.post_call(Server.weighing.record(seen, broken))
    })
  })
}

test "only a trainer can tell what someone's username is" with scenarios {
  set_time_limit(5m)
  two_worlds.run(play_in_workshop, worlds => {
    (trainer, (wen, _)) = (as_trainer(), added("Wen", :weigher))
    _ = worlds.secretly_either(
      owner: trainer,
      outsiders: [wen, anonymous()],
      () => trainer.post_call(Server.people.add("Asha", "9000000001", :learner)),
      () => trainer.post_call(Server.people.add("Asha", "9000000002", :learner)),
    )
  })
}

fn play_in_workshop(scene: fn()) {
  play(() => {
    set_ladder(three_rungs)
    set_zone("Asia/Kolkata")
    scene()
  })
}

const only_for_trainers =
  "/_calls/people/* /_calls/time_zone/* /_calls/ladders/* except /_calls/ladders/current"

// This is called for each of two learners, on one server.
fn set_up_users(name: Str) -> Customer {
  ((learner, id), (signed_out, _), trainer) = (added(name), added("old-{name}"), as_trainer())
  expect signed_out.post("/_calls/sign_out", "").status() == 204
  (weigher, _) = added("weigher-{name}", :weigher)
  (leaver, leaver_id) = added("left-{name}", :trainer)
  weigher.send(first_entry(id, day(0), weighed(900, 100)))
  Customer {
    people: [learner],
    staff: [copy trainer, copy weigher],  // They may see every learner's weights.
    staff_only: [
      "/_calls/people/*", "/_calls/ladders/set", "/_calls/time_zone/*", "/_calls/weighing/*",
      "/_calls/overview/*", "/_calls/spreadsheet/*",
    ],
    refused: [(signed_out, "/_calls/account/me"), (weigher, only_for_trainers)],
    leavers: [(leaver, trainer.new_call(Server.people.set_left(leaver_id, true)))],
  }
}
