// What the scenes share. A scene runs the real main on a simulated network, disk and clock. It
// starts on Monday 2027-03-01, just after 09:00 UTC.
import calls { Edit, ExportCall, Seen }
import test_tabs { BrowserTab, css }
import time { Date }
import server/scenarios { TestClient, anonymous, as_user, wait }
import ../share/climb { Weights }
import ../share/ladder { Ladder }
import ../share/marks { Mark }
import ./account
import ./ladders
import ./main
import ./people
import ./roles { Role }
import ./time_zone
import ./weighing { Line, Slot }

// Starts the server, with a trainer, and runs a scene.
pub fn play(scene: fn()) {
  settings: [Str] = ["ADMIN_EMAIL=trainer@example.com", "ADMIN_PASSWORD=a-password"]
  scenarios.run(main.main, settings: settings, scene)
}

// The people of the usual workshop, each signed in. Wen is a weigher, and Asha is a learner.
pub data Workshop { trainer: TestClient, wen: TestClient, asha: TestClient, asha_id: Text }

// Sets the ladder and adds Wen and Asha, as most scenes begin. `past` is her days up to yesterday.
pub fn usual_workshop(past: [Mark] = [], ladder: Ladder = three_rungs) -> Workshop {
  set_ladder(ladder)
  ((wen, _), (asha, asha_id)) = (added("Wen", :weigher), added("Asha"))
  put_down_past(asha_id, past)
  Workshop { trainer: as_trainer(), wen, asha, asha_id }
}

// ## People

pub fn as_trainer() -> TestClient { signed_in("trainer@example.com") }

pub fn signed_in(username: Str) -> TestClient {
  signing_in = Server.account.sign_in(username, "a-password")
  as_user(username).with_login(anonymous().post_call(signing_in))
}

// Returns someone whom the trainer has added and who has used their slip, and their account's id.
pub fn added(name: Str, role: Role = :learner) -> (TestClient, Text) {
  (trainer, username) = (as_trainer(), name.lower_ascii())
  code = trainer.send(Server.people.add(name, username, role))
  anonymous().send(Server.account.use_slip(code, "a-password"))
  (signed_in(username), id_of(trainer, name))
}

pub fn id_of(trainer: TestClient, name: Str) -> Text {
  everyone = trainer.send(Server.people.list())
  copy (everyone.first_where(it => it.name == name) else panic("not listed")).id
}

// Each change is given time to reach any page that's open.
pub fn leave_and_return(learner_id: Str) {
  for has_left in [true, false] {
    as_trainer().send(Server.people.set_left(learner_id, has_left))
    wait(3s)
  }
}

// ## The ladder and the time zone

pub const three_rungs = Ladder { targets: [1_000, 1_500, 2_000], whole_percent: 80 }

pub fn set_ladder(ladder: Ladder) {
  trainer = as_trainer()
  seen = trainer.send(Server.ladders.current()).tomorrow
  _ = trainer.send(Server.ladders.set(Edit.of(seen, some(copy ladder))))
}

pub fn set_zone(name: Str) {
  trainer = as_trainer()
  seen = trainer.send(Server.time_zone.current())
  _ = trainer.send(Server.time_zone.set(Edit.of(some(seen), some(Text(name)))))
}

// ## Days

// The day that's `offset` days after the one on which a scene starts.
pub fn day(offset: Int) -> Date {
  Date { year: 2027, month: 3, day: 1 }.plus_days(offset) else panic("that's a date")
}

pub fn weighed(whole: Int, broken: Int, minutes: Int = 480) -> Mark {
  :weighed(Weights { whole, broken, minutes })
}

// These are good and broken on every rung of `three_rungs`.
pub fn good_day() -> Mark { weighed(1_800, 200) }
pub fn broken_day() -> Mark { weighed(1_500, 500) }

pub fn line_of(staff: TestClient, learner_id: Str, date: Date) -> Line {
  lines = staff.send(Server.weighing.sheet(date)).lines
  copy (lines.first_where(it => it.slot.learner_id == learner_id) else panic("not on the sheet"))
}

// How many entries the learner's day has.
pub fn revisions(learner_id: Str, date: Date) -> Int {
  line_of(as_trainer(), learner_id, date).slot.revision
}

// Records or corrects a day, having looked at it first.
pub fn put_down(staff: TestClient, learner_id: Str, date: Date, mark: Mark) {
  staff.send(Server.weighing.record(Seen.of(line_of(staff, learner_id, date).slot), mark))
}

// Records the days that lead up to the scene's first, the last of them on the day before it.
pub fn put_down_past(learner_id: Str, marks: [Mark]) {
  trainer = as_trainer()
  for i, mark in marks { put_down(trainer, learner_id, day(i - marks.size), mark) }
}

// The call that makes a day's first entry.
pub fn first_entry(learner_id: Str, date: Date, mark: Mark) -> ExportCall<()> {
  Server.weighing.record(Seen.of(Slot { learner_id, date }), mark)
}

// ## On the page

pub fn sign_in_by_form(tab: BrowserTab, username: Str, password: Str) {
  tab.type("Username", username)
  tab.type("Password", password)
  tab.click("Sign in")
}

pub fn type_weights(tab: BrowserTab, whole: Str, broken: Str) {
  tab.type("Whole grams", whole)
  tab.type("Broken grams", broken)
}

pub fn weigh_by_form(tab: BrowserTab, name: Str, whole: Str, broken: Str) {
  tab.click("Weigh {name}")
  type_weights(tab, whole, broken)
  tab.click("Save")
}

// Types a learner's weights, and returns what the dialog says they'll mean.
pub fn preview(tab: BrowserTab, whole: Str, broken: Str) -> Text {
  type_weights(tab, whole, broken)
  tab.texts(css(".preview")).join("")
}

// Presses the heading of a table's column.
pub fn sort_by(tab: BrowserTab, heading: Str) { tab.click(css("th button", text: heading)) }

// Types the largest weight into each of the form's boxes for grams, in each way that it can be
// written. Returns the widths of window at which any of it is hidden.
pub fn widths_that_hide_grams(tab: BrowserTab, boxes: [Str]) -> List<Int> {
  var found = Set<Int>()
  for typed in ["100000", "100,000", "1,00,000"] {
    for box in boxes { tab.type(box, typed) }
    tab.press("tab")
    for width in [320, 340, 360, 375, 390, 412, 430, 450, 470, 480, 600, 768, 1_280] {
      tab.resize(width, 800)
      if boxes.any(box => tab.overflows_horizontally(box))
          or tab.overflows_horizontally(css("form:has([inputmode=numeric])")) {
        found.add(width)
      }
    }
  }

  found.into_list().sorted()
}

// Returns the style of each of the chart's marks of this kind, from left to right.
pub fn styles(tab: BrowserTab, panel: Str, mark: Str) -> List<Text> {
  List.filled_by(tab.count(css(".{panel} .day")), i => {
    tab.attribute(css(".{panel} .day:nth-of-type({i + 1}) .{mark}"), "style") else ""
  })
}

pub fn heights(property: Str, percents: [Str]) -> List<Text> {
  percents.map(percent => "{property}: {percent}%;")
}
