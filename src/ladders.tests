import test_tabs { css }
import server/scenarios { anonymous }
import ./account { as_trainer }
import ./main { play }
import ./people { added }
import ./roles { Role }

pub const three_rungs = Ladder { targets: [1_000, 1_500, 2_000], whole_percent: 80 }

pub fn set_ladder(ladder: Ladder) {
  trainer = as_trainer()
  seen = trainer.send(Server.ladders.current())
  _ = trainer.send(Server.ladders.set(Edit.of(seen, some(copy ladder))))
}

test "only a trainer can set the ladder, and a visitor can't read it" with scenarios, test_tabs {
  play(() => {
    (user, _) = added("Wen", each(Role.learner, Role.weigher))
    expect not user.open_tab("/ladder").is_visible("Set the ladder")
    expect user.send(Server.ladders.set(Edit.of(none, some(three_rungs)))) fails e
      and e.kind is :forbidden
    expect anonymous().send(Server.ladders.current()) fails e and e.kind is :signed_out
  })
}

test "a trainer can't overwrite a ladder that they haven't seen" with scenarios {
  play(() => {
    set_ladder(three_rungs)
    other = Ladder { targets: [500], whole_percent: 90 }
    expect as_trainer().send(Server.ladders.set(Edit.of(none, some(other)))) fails e
      and e.code == "changed_elsewhere"
  })
}

test "a trainer starts from a suggested ladder, and is told of mistakes" with scenarios, test_tabs {
  play(() => {
    tab = as_trainer().open_tab("/ladder")
    tab.click("Set the ladder")
    for _ in 0..4 { tab.click("Remove the top rung") }
    tab.click("Add a rung")
    tab.type("Whole share", "101")
    tab.click("Save the ladder")
    expect tab.is_visible("Enter a share from 1 to 100 percent.")

    tab.type("Whole share", "85")
    tab.type("Rung 2", "900")
    tab.click("Save the ladder")
    expect tab.is_visible("Give 1 to 30 rungs, each heavier than the one before.")

    tab.type("Rung 2", "1200")
    tab.click("Save the ladder")
    expect tab.texts(css(".rungs b")) == ["2,000 g", "1,200 g", "1,000 g"]
    expect tab.is_visible("At least 85% whole")
  })
}

test "the suggested ladder can be saved as it is" with scenarios, test_tabs {
  play(() => {
    tab = as_trainer().open_tab("/ladder")
    tab.click("Set the ladder")
    tab.click("Save the ladder")
    expect tab.count(css(".rungs li")) == 6
  })
}
