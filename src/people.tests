import tasks
import test_tabs { BrowserTab, css }
import server/scenarios { anonymous, start, wait }
import ./account
import ./helpers { added, as_trainer, id_of, play, signed_in }
import ./progress

test "a username that's taken is refused, even if its slip hasn't been used" with scenarios {
  play(() => {
    trainer = as_trainer()
    _ = trainer.send(Server.people.add("Asha Nair", "asha", :learner))
    expect trainer.send(Server.people.add("Asha Das", each("asha", "ASHA"), :learner)) fails e
      and e.message == "Someone already has that username."
  })
}

test "no two people have the same name" with scenarios {
  play(() => {
    (trainer, _, (_, bo)) = (as_trainer(), added("Asha"), added("Bo"))
    expect trainer.send(Server.people.add(each("Asha", " asha"), "asha2", :learner)) fails e
      and e.message.starts_with("Someone already has that name.")
    expect trainer.send(Server.people.rename(bo, Edit.of("Bo", "ASHA"))) fails e
      and e.message.starts_with("Someone already has that name.")
    expect trainer.send(Server.people.rename(bo, Edit.of("Bo", "BO"))) == "BO"
  })
}

test "a second space doesn't make a name a new one" with scenarios {
  play(() => {
    _ = as_trainer().send(Server.people.add("Asha Nair", "asha", :learner))
    expect as_trainer().send(Server.people.add("Asha  Nair", "asha2", :learner)) fails e
      and e.message.starts_with("Someone already has that name.")
  })
}

test "a blank, a Turkish I or another way to type a chillu doesn't make a name a new one"
    with scenarios {
  play(() => {
    trainer = as_trainer()
    for i, name in ["Asha", "Işık", "Lan", "\u{d30}\u{d3e}\u{d1c}\u{d7b}"] {
      _ = trainer.send(Server.people.add(name, "learner{i}", :learner))
    }

    taken = each("Asha\u{2800}", "IŞIK", "\u{d30}\u{d3e}\u{d1c}\u{d28}\u{d4d}\u{200d}")
    expect trainer.send(Server.people.add(taken, "another", :learner)) fails e
      and e.message.starts_with("Someone already has that name.")
    expect trainer.send(Server.people.rename(id_of(trainer, "Lan"), Edit.of("Lan", taken))) fails e
      and e.message.starts_with("Someone already has that name.")
    _ = trainer.send(Server.people.add("Lân", "another", :learner))
  })
}

test "a name of only blanks is refused" with scenarios {
  play(() => {
    (trainer, (_, bo)) = (as_trainer(), added("Bo"))
    blank = each("\u{2800}", " \u{2800}\u{a0}", "\u{200b}\u{2800}", "\u{3164}")
    expect trainer.send(Server.people.add(blank, "another", :learner)) fails e
      and e.message == "Enter a name that isn't blank."
    expect trainer.send(Server.people.rename(bo, Edit.of("Bo", blank))) fails e
      and e.message == "Enter a name that isn't blank."
  })
}

test "a trainer who is added by the settings doesn't take another's name" with scenarios {
  play(() => {
    for address in ["second@example.com", "third@example.com"] { start(["ADMIN_EMAIL={address}"]) }
    names = signed_in("third@example.com").send(Server.people.list()).map(it => it.name)
    expect names.sorted() == ["Trainer", "Trainer 2", "Trainer 3"]
  })
}

test "a new slip ends the old password, and keeps the role" with scenarios {
  play(() => {
    role = each(Role.learner, Role.weigher)
    (old_session, id) = added("Asha", role)
    lost_code = as_trainer().send(Server.people.renew_slip(id))
    code = as_trainer().send(Server.people.renew_slip(id))
    expect old_session.send(Server.account.me()) fails e and e.kind is :signed_out
    expect anonymous().send(Server.account.sign_in("asha", "a-password")) fails _
    expect anonymous().send(Server.account.use_slip(lost_code, "a-password")) fails _
    anonymous().send(Server.account.use_slip(code, "a-password"))
    expect signed_in("asha").send(Server.account.me()).role == role
  })
}

test "someone who has left is kept out, and has their old password when they're back"
    with scenarios {
  play(() => {
    (trainer, (asha, id)) = (as_trainer(), added("Asha"))
    trainer.send(Server.people.set_left(id, true))
    expect asha.send(Server.progress.mine()) fails e and e.kind is :signed_out
    expect anonymous().send(Server.account.sign_in("asha", "a-password")) fails _
    expect trainer.send(Server.people.renew_slip(id)) fails e
      and e.message == "They've left. Bring them back first."

    trainer.send(Server.people.set_left(id, false))
    expect signed_in("asha").send(Server.progress.mine()).is_learning
  })
}

test "a slip doesn't let in someone who has left" with scenarios {
  play(() => {
    trainer = as_trainer()
    code = trainer.send(Server.people.add("Wen", "wen", :weigher))
    trainer.send(Server.people.set_left(id_of(trainer, "Wen"), true))
    expect anonymous().send(Server.account.use_slip(code, "a-password")) fails _
    expect anonymous().send(Server.account.sign_in("wen", "a-password")) fails _
  })
}

test "a trainer who has been removed can't get back in with a slip that they made" with scenarios {
  play(() => {
    (tara, tara_id) = added("Tara", :trainer)
    code = tara.send(Server.people.add("Uma", "uma", :trainer))
    as_trainer().send(Server.people.set_left(tara_id, true))
    expect anonymous().send(Server.account.use_slip(code, "a-password")) fails e
      and e.message == "Whoever made this slip is no longer a trainer. Ask for a new one."
    expect anonymous().send(Server.account.sign_in("uma", "a-password")) fails _
  })
}

test "a slip works just while whoever made it is a trainer who hasn't left" with scenarios {
  play(() => {
    (role, is_renewed) = (Role.all[each(0..3)], each(false, true))
    (makers_role, has_maker_left) = (Role.all[each(0..3)], each(false, true))
    (trainer, (maker, maker_id)) = (as_trainer(), added("Tara", :trainer))
    code = if is_renewed {
      maker.send(Server.people.renew_slip(added("Uma").1))
    } else {
      maker.send(Server.people.add("Uma", "uma", :learner))
    }

    uma = id_of(trainer, "Uma")
    trainer.send(Server.people.set_role(uma, role))
    trainer.send(Server.people.set_role(maker_id, makers_role))
    trainer.send(Server.people.set_left(maker_id, has_maker_left))
    status = anonymous().post_call(Server.account.use_slip(code, "a-password")).status()
    expect status == if makers_role is :trainer and not has_maker_left { 200 } else { 403 }

    // Another trainer's slip works, whatever has become of the first's.
    trainer.send(Server.people.set_role(uma, :learner))
    new_code = trainer.send(Server.people.renew_slip(uma))
    anonymous().send(Server.account.use_slip(new_code, "a-password"))
  })
}

test "two trainers who demote or remove each other at once leave one trainer" with scenarios {
  play(() => {
    (tara, tara_id) = added("Tara", :trainer)
    (trainers, targets) = ([as_trainer(), copy tara], [tara_id, id_of(tara, "Trainer")])
    is_removal = each(false, true)
    simulate(only: [], () => {
      replies = tasks.map_index(
        2,
        i => trainers[i].post_call(
          if is_removal {
            Server.people.set_left(targets[i], true)
          } else {
            Server.people.set_role(targets[i], :learner)
          }
        ),
      )
      expect replies.count(reply => reply.status() == 200) == 1
      winner = replies.find_where(reply => reply.status() == 200) else never
      expect trainers[winner].send(Server.people.list())
          .count(it => it.role is :trainer and it.status is :active)
        == 1
    })
  })
}

test "a trainer isn't given a new slip while they have that role" with scenarios {
  play(() => {
    (_, id) = added("Tara", :trainer)
    expect as_trainer().send(Server.people.renew_slip(id)) fails e
      and e.message.starts_with("Make them a weigher first")
  })
}

test "only a trainer can see or change accounts" with scenarios {
  play(() => {
    ((user, _), (_, id)) = (added("Wen", each(Role.learner, Role.weigher)), added("Asha"))
    expect user.send(Server.people.list()) fails e and e.kind is :forbidden
    expect user.send(Server.people.add("Cy", "cy", :learner)) fails e and e.kind is :forbidden
    expect user.send(Server.people.rename(id, Edit.of("Asha", "Cy"))) fails e
      and e.kind is :forbidden
    expect user.send(Server.people.renew_slip(id)) fails e and e.kind is :forbidden
    expect user.send(Server.people.set_role(id, :weigher)) fails e and e.kind is :forbidden
    expect user.send(Server.people.set_left(id, true)) fails e and e.kind is :forbidden
  })
}

test "a trainer can remove another, even the first, but not themselves" with scenarios {
  play(() => {
    ((tara, tara_id), first) = (added("Tara", :trainer), as_trainer())
    tara.send(Server.people.set_left(id_of(tara, "Trainer"), true))
    expect first.send(Server.people.list()) fails e and e.kind is :signed_out
    expect tara.send(Server.people.set_left(tara_id, true)) fails e and e.kind is :forbidden
    expect tara.send(Server.people.set_role(tara_id, :learner)) fails e and e.kind is :forbidden
  })
}

// ## Through the page

test "a trainer adds a weigher, whose slip then works" with scenarios, test_tabs {
  play(() => {
    tab = as_trainer().open_tab("/people")
    tab.click("Add a person")
    tab.type("Name", "Wen Li")
    tab.type("Username or phone number", "wen li")
    tab.type("Role", "weigher")
    tab.click("Add and make a slip")
    expect tab.has_text(css("dialog"), "with no spaces")
    tab.type("Username or phone number", "wen")
    tab.click("Add and make a slip")

    [code, username] = tab.texts(css(".slip dd")) else panic("a slip has two values")
    anonymous().send(Server.account.use_slip(code, "a-password"))
    expect signed_in(username).send(Server.account.me()).role is :weigher
  })
}

test "a trainer changes a role, makes a new slip, and marks who has left"
    with scenarios, test_tabs {
  play(() => {
    ((asha, _), tab) = (added("Asha"), as_trainer().open_tab("/people"))
    tab.click("Change Asha")
    tab.click("Make a weigher")
    tab.click("Change role")
    expect asha.send(Server.account.me()).role is :weigher

    tab.click("Change Asha")
    tab.click("New slip")
    tab.click("Make a slip")
    expect tab.is_visible("For Asha")
    tab.click("Done")
    expect tab.texts(css("td .status")) == ["Slip not used yet", "Has a password"]

    tab.click("Change Asha")
    tab.click("Mark as left")
    tab.click("Yes, they've left")
    expect tab.texts(css("td .status")) == ["Has left", "Has a password"]
  })
}

test "the first trainer gives themselves a name, but can't demote themselves"
    with scenarios, test_tabs {
  play(() => {
    tab = as_trainer().open_tab("/people")
    tab.click("Change Trainer")
    expect tab.texts(css("[role=menuitem]")) == ["Rename"]
    tab.click("Rename")
    tab.type("New name", "Tara Menon")
    tab.click("Save")
    expect tab.has_text("Your account", "Tara Menon")
  })
}

test "slips that are made on a slow network are each shown in turn" with scenarios, test_tabs {
  play(() => {
    names: List<Text> = ["Asha", "Bo", "Cy"]

    // The form for a new person can't be left while it waits, so only the last can be one.
    is_new = [false, false, each(false, true)]
    for i, name in names {
      if not is_new[i] { _ = added(name) }
    }

    tab = as_trainer().open_tab("/people")
    tab.set_network(:late_request(each(8s, 20s)), only: "/_calls/people/renew_slip")
    for i, name in names { ask_for_slip(tab, name, is_new[i]) }
    wait(30s)
    for name in names {
      expect tab.texts(css("dialog h2")) == ["For {name}"]
      anonymous().send(Server.account.use_slip(tab.texts(css(".slip dd"))[0], "another-password"))
      tab.click("Done")
    }

    expect tab.count(css("dialog")) == 0
  })
}

// This doesn't wait for the reply.
fn ask_for_slip(tab: BrowserTab, name: Str, is_new: Bool) {
  if is_new {
    tab.click("Add a person")
    tab.type(css("[name=name]"), name)
    tab.type("Username or phone number", name)
    tab.click("Add and make a slip")
  } else {
    tab.click("Change {name}")
    tab.click("New slip")
    tab.click("Make a slip")
  }
}
