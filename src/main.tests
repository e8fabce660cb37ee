import calls { Edit }
import test_tabs { css, open_tab }
import server/scenarios
import ./helpers {
  as_trainer, day, id_of, line_of, put_down, sign_in_by_form, signed_in, three_rungs, weigh_by_form,
  weighed,
}
import ./ladders
import ./people
import ./spreadsheet

test "a server with no settings starts, and says how to add a trainer" with scenarios, test_tabs {
  scenarios.run(main, () => { expect open_tab("/").has_text(css(".alert"), "ADMIN_EMAIL") })
}

test "the example in README.md runs as shown" with scenarios, test_tabs {
  settings: [Str] = ["ADMIN_EMAIL=you@example.com", "ADMIN_PASSWORD=a long password"]
  scenarios.run(main, settings: settings, () => {
    tab = open_tab("/")
    sign_in_by_form(tab, "you@example.com", "a long password")
    for button in ["Ladder", "Set the ladder", "Save the ladder"] { tab.click(button) }

    for button in ["People", "Add a person"] { tab.click(button) }
    tab.type(css("[name=name]"), "Asha")
    tab.type("Username or phone number", "asha")
    tab.click("Add and make a slip")
    code = tab.texts(css(".slip dd"))[0]
    tab.click("Done")

    for button in ["Weigh", "The day before", "The day before"] { tab.click(button) }
    for _ in 0..2 {
      weigh_by_form(tab, "Asha", "900", "100")
      expect tab.texts(css("tbody .badge")) == ["Met both"]
      tab.click("The day after")
    }

    weigh_by_form(tab, "Asha", "900", "100")
    expect tab.texts(css("tbody .badge")) == ["Met both", "Up to rung 2"]

    for button in ["Sign out", "I have a slip from my trainer"] { tab.click(button) }
    tab.type("Code on your slip", code)
    tab.type("New password", "her own password")
    for button in ["Set my password", "Sign in with it"] { tab.click(button) }
    sign_in_by_form(tab, "asha", "her own password")
    expect tab.texts(css(".figure")) == ["1,000 g"]
    expect tab.is_visible("Tomorrow's target: 1,500 g, 80% whole")
  })
}

// This is the DATA folder of a scene that ran before there were times, without its zero padding.
// Bindu's rows below are those that it then exported, with the two new columns.
const saved_before_times = embed "saved_before_times/"

test "what was saved before there were times is read as full days of 8 hours" with scenarios {
  scenarios.run(main, autostart: false, () => {
    for (name, bytes) in saved_before_times { scenarios.write_file("data/{name}", bytes) }
    scenarios.move_clock(48h)
    scenarios.start([])
    trainer = as_trainer()
    expect trainer.send(Server.ladders.current()).today == three_rungs
    asha = id_of(trainer, "Asha")
    put_down(trainer, asha, day(1), weighed(425, 75, minutes: 240))
    put_down(trainer, asha, day(2), :absent)

    scenarios.kill()
    scenarios.start([])
    expect trainer.send(Server.spreadsheet.all_days()).lines()[1..] == [
      "Asha,2027-03-01,Met both,850,150,1,1000,80,1,Trainer,480,480",
      "Asha,2027-03-02,Met both,425,75,1,500,80,1,Trainer,240,480",
      "Asha,2027-03-03,Absent,,,,,,,Trainer,,",
      "Bindu,2027-02-23,Met both,850,150,1,1000,80,1,Trainer,480,480",
      "Bindu,2027-02-24,Met both,850,150,1,1000,80,1,Trainer,480,480",
      "Bindu,2027-02-25,Absent,,,,,,,Trainer,,",
      "Bindu,2027-02-26,Met both,850,150,1,1000,80,2,Trainer,480,480",
      "Bindu,2027-02-27,Careful but slow,1200,299,2,1500,80,2,Trainer,480,480",
      "Bindu,2027-02-28,Too many broken,1100,400,2,1500,80,2,Trainer,480,480",
    ]
  })
}

// This is the DATA folder of a server that accepted these three names, without its zero padding.
const saved_with_namesakes = embed "saved_with_namesakes/"

test "someone who was saved under a name that would now be refused carries on" with scenarios {
  scenarios.run(main, autostart: false, () => {
    for (name, bytes) in saved_with_namesakes { scenarios.write_file("data/{name}", bytes) }
    scenarios.start(["ADMIN_EMAIL=second@example.com", "ADMIN_PASSWORD=a-password"])
    trainer = signed_in("second@example.com")
    for i, name in ["Işık", "IŞIK", "\u{2800}"] {
      id = id_of(trainer, name)
      put_down(trainer, id, day(-1), weighed(1_000, 0))
      for has_left in [true, false] { trainer.send(Server.people.set_left(id, has_left)) }
      put_down(trainer, id, day(0), weighed(1_000 + i, 0))
      expect line_of(trainer, id, day(0)).slot.mark == weighed(1_000 + i, 0)
      expect trainer.send(Server.people.rename(id, Edit.of(name, name))) == name
    }

    id = id_of(trainer, "IŞIK")
    expect trainer.send(Server.people.rename(id, Edit.of("IŞIK", "Işık Demir"))) == "Işık Demir"
  })
}
