// Takes generated steps on the real server and on a slow, plain model of SPEC.md and NOTES.md, and
// compares what they report. The model calls none of the app's code, so keep it that way.
import calls { Seen }
import server/scenarios { TestClient, kill, move_clock, start }
import ../share/ladder { Ladder }
import ../share/marks { Mark }
import ./helpers { added, as_trainer, day, play, set_ladder, set_zone, signed_in, weighed }
import ./ladders
import ./overview
import ./people
import ./progress
import ./roles { Role }
import ./spreadsheet
import ./weighing { Slot }

table Sheller | label: Str {
  asha        | "Asha"
  bo          | "Bo"
  cy          | "Cy"
}

table Recorder | label: Str {
  trainer      | "Trainer"
  weigher      | "Wen"
}

table When   | days_ago: Int {
  today      | 0
  yesterday  | 1
  earlier    | 2
  a_week_ago | 7
  too_late   | 8
  tomorrow   | -1
}

// How most of these go depends on the day's ladder, and on the learner's rung.
type Work =
  | strong
  | modest
  | hasty
  | broken
  | seven_hours
  | four_hours
  | brief
  | brief_and_broken
  | absent
  | blank

table mark_for(work: Work, full_day: Int) -> Mark {
  :strong           | _ => weighed(2_000, 0, minutes: full_day)
  :modest           | _ => weighed(1_000, 0, minutes: full_day)
  :hasty            | _ => weighed(1_700, 300, minutes: full_day)
  :broken           | _ => weighed(1_000, 1_000, minutes: full_day)
  :seven_hours      | _ => weighed(1_312, 0, minutes: 420)
  :four_hours       | _ => weighed(750, 0, minutes: 240)
  :brief            | _ => weighed(900, 100, minutes: 225)
  :brief_and_broken | _ => weighed(30, 10, minutes: 15)
  :absent           | _ => :absent
  :blank            | _ => :blank
}

type Plan = usual | strict | one_rung

table ladder_for(plan: Plan) -> Ladder {
  :usual    => Ladder { targets: [1_000, 1_500, 2_000], whole_percent: 80, full_day: 480 }
  :strict   => Ladder { targets: [1_100, 1_600], whole_percent: 90, full_day: 360 }
  :one_rung => Ladder { targets: [900], whole_percent: 85, full_day: 540 }
}

// A `spell` is three days of the same work, so that a short list of steps still moves people.
type Step =
  | record(Recorder, Sheller, When, Work)
  | spell(Sheller, Work)
  | next_day
  | change_ladder(Plan)
  | set_role(Sheller, Role)
  | set_left(Sheller, Bool)
  | crash

type Steps = List<Step> where it.size <= 12

// ## The model
// Days are offsets, as `day` takes them.

data Record { who: Sheller, offset: Int, mark: Mark, by: Text }
data Account { role: Role = :learner, has_left: Bool = false }

// The records and the ladders are in the order that they were saved.
data Model {
  today: Int,
  records: List<Record> = [],
  ladders: List<(Int, Ladder)> = [(-100, ladder_for(:usual))],
  accounts: List<Account> = [Account {}, Account {}, Account {}],
}

fn Model.is_in_training(self, who: Sheller) -> Bool { @accounts[Int(who)] == Account {} }

fn Model.ladder(self, offset: Int) -> Ladder {
  copy (@ladders.last_where(it => it.0 <= offset) else panic("the first covers every day")).1
}

fn Model.history(self, who: Sheller, offset: Int) -> List<Record> {
  @records.filter(it => it.who == who and it.offset == offset)
}

// Returns the learner's rung on the morning of `until`, their spreadsheet rows before it, and a
// letter for each day that has counted since they last moved.
fn Model.replay(self, who: Sheller, until: Int) -> (Int, List<Text>, Text) {
  var rung = 1, since_move = "", rows = List<Text>()
  for offset in -10..until {
    history = @history(who, offset)
    Record { mark, by, .. } = history.last() else continue
    if mark is :absent { rows.push("{who.label},{day(offset)},Absent,,,,,,,{by},,") }
    :weighed(weights) = mark else continue

    Ladder { targets, whole_percent, full_day } = @ladder(offset)
    (from, total) = (min(rung, targets.size), weights.whole + weights.broken)
    target = (targets[from - 1] * weights.minutes + full_day - 1) / full_day
    (letter, words) = if 100 * weights.whole / total < whole_percent {
      ("B", "Too many broken")
    } else if weights.minutes * 2 < full_day {
      ("", "Too short to count")
    } else if total < target {
      ("S", "Careful but slow")
    } else {
      ("G", "Met both")
    }

    var to = from
    if not letter.is_empty() {
      since_move.add(letter)
      if since_move.ends_with("GGG") and from < targets.size { to += 1 }
      if since_move.ends_with("BB") and from > 1 { to -= 1 }
      if to != from { since_move.clear() }
      rung = to
    }

    numbers = "{weights.whole},{weights.broken},{from},{target},{whole_percent},{to}"
    rows.push("{who.label},{day(offset)},{words},{numbers},{by},{weights.minutes},{full_day}")
  }

  (rung, rows, since_move)
}

fn Model.rung(self, who: Sheller, offset: Int) -> Int {
  min(@replay(who, offset).0, @ladder(offset).targets.size)
}

fn Model.has_finished(self, who: Sheller) -> Bool {
  @replay(who, @today + 1).2.ends_with("GGG") and @rung(who, @today) == @ladder(@today).targets.size
}

// Returns the others' whole and broken grams, for each day on which both this learner and someone
// else were weighed.
fn Model.everyone_else(self, who: Sheller) -> List<(Int, Int, Int)> {
  var days = List<(Int, Int, Int)>()
  for offset in -10..=@today {
    var weighed_people = List<Sheller>(), whole = 0, broken = 0
    for person in Sheller.all {
      some(:weighed(weights)) = @history(person, offset).last()?.mark else continue
      weighed_people.push(person)
      if person != who {
        whole += weights.whole
        broken += weights.broken
      }
    }

    if weighed_people.has(who) and weighed_people.size > 1 { days.push((offset, whole, broken)) }
  }

  days
}

// ## Taking steps

data Workshop { trainer: TestClient, weigher: TestClient, ids: List<Text> }

fn Workshop.record(self, edit model: Model, by: Recorder, who: Sheller, days_ago: Int, work: Work) {
  offset = model.today - days_ago
  full_day = model.ladder(offset).full_day
  mark = mark_for(work, full_day)
  history = model.history(who, offset)
  seen = Slot {
    learner_id: @ids[Int(who)],
    date: day(offset),
    mark: history.last()?.mark else :blank,
    revision: history.size,
  }

  client = if by is :trainer { copy @trainer } else { copy @weigher }
  status = client.post_call(Server.weighing.record(Seen.of(seen), mark)).status()

  is_in_reach = days_ago >= 0 and (by is :trainer or days_ago <= 7)
  is_too_long = mark is :weighed(weights) and weights.minutes > full_day
  expect status
    == if not model.is_in_training(who) {
      404
    } else if not is_in_reach {
      403
    } else if is_too_long {
      400
    } else {
      200
    }

  if status == 200 and mark != seen.mark {
    model.records.push(Record { who, offset, mark, by: by.label })
  }
}

fn Workshop.take_step(self, edit model: Model, step: Step) {
  match step {
    :record(by, who, when, work) => @record(edit model, by, who, when.days_ago, work)
    :spell(who, work) => for _ in 0..3 {
      @record(edit model, :weigher, who, 0, work)
      go_to_tomorrow(edit model)
    }
    :next_day => go_to_tomorrow(edit model)
    :change_ladder(plan) => {
      set_ladder(ladder_for(plan))
      model.ladders.push(
        (if model.records.is_empty() { -100 } else { model.today + 1 }, ladder_for(plan))
      )
    }
    :set_role(who, role) => {
      @trainer.send(Server.people.set_role(@ids[Int(who)], role))
      model.accounts[Int(who)].role = role
    }
    :set_left(who, has_left) => {
      @trainer.send(Server.people.set_left(@ids[Int(who)], has_left))
      model.accounts[Int(who)].has_left = has_left
    }
    :crash => {
      kill()
      start([])
    }
  }
}

fn go_to_tomorrow(edit model: Model) {
  move_clock(24h)
  model.today += 1
}

// ## Comparing

fn Workshop.compare(self, model: Model) {
  (today, in_training) = (model.today, Sheller.all.filter(who => model.is_in_training(who)))
  current = @weigher.send(Server.ladders.current())
  expect current.today == model.ladder(today) and current.tomorrow == model.ladder(today + 1)

  rows = @weigher.send(Server.spreadsheet.all_days()).lines()[1..].map(row => Text(row))
  expect rows == Sheller.all.flat_map(who => model.replay(who, today + 1).1)

  summaries = @weigher.send(Server.overview.everyone()).learners
  expect summaries.map(it => (copy it.name, Int(it.rung)))
    == in_training.map(who => (Text(who.label), model.rung(who, today)))
  expect summaries.map(it => it.note == :finished)
    == in_training.map(who => model.has_finished(who))

  for offset in today - 2..=today {
    sheet = @weigher.send(Server.weighing.sheet(day(offset)))
    expect sheet.ladder == model.ladder(offset)
    expect sheet.lines.map(it => it.name) == in_training.map(who => Text(who.label))
    for i, who in in_training {
      (line, history) = (sheet.lines[i], model.history(who, offset))
      expect line.start.rung == model.replay(who, offset).0
      expect line.slot.mark == (history.last()?.mark else :blank)
        and line.recorded_by == history.last()?.by
    }
  }

  for who in Sheller.all {
    page = @weigher.send(Server.progress.of(@ids[Int(who)]))
    expect page.date == day(today) and page.is_learning == model.is_in_training(who)
    expect page.today?.standing.rung == model.rung(who, today)
    expect page.tomorrow?.standing.rung == model.rung(who, today + 1)
    expect page.others.map(it => (it.date, it.whole, it.broken))
      == model.everyone_else(who).map(((offset, whole, broken)) => (day(offset), whole, broken))

    // Every entry is still there, in order, under the name of whoever made it.
    logged = page.days.flat_map(
      it => (it.replaced + [copy it.entry]).map(entry => (it.date, entry.mark, copy entry.by))
    )
    own = model.records.filter(it => it.who == who).sorted_by(it => it.offset)
    expect logged == own.map(it => (day(it.offset), it.mark, copy it.by))
  }
}

// It's still the day before in Honolulu, so any use of the date in UTC would show.
fn compare_after_each(steps: [Step]) {
  play(() => {
    set_zone("Pacific/Honolulu")
    set_ladder(ladder_for(:usual))
    ids = Sheller.all.map(who => added(who.label).1)
    _ = added("Wen", :weigher)
    var model = Model { today: -1 }
    for step in steps {
      // They sign in each time, since the steps can outlast a session's 30 days.
      workshop = Workshop { trainer: as_trainer(), weigher: signed_in("wen"), ids }
      workshop.take_step(edit model, step)
      workshop.compare(model)
    }
  })
}

test "the server agrees with a plain model" (steps: Steps) with scenarios {
  set_time_limit(2m)
  compare_after_each(steps)
}

test "the server agrees with the model for over a month" with scenarios {
  compare_after_each(List.filled(11, Step.spell(:bo, :strong)))
}

// Generated steps seldom climb this far, or correct one day this often.
test "the server agrees with the model through a long training" with scenarios {
  compare_after_each([
    :change_ladder(:strict),
    :change_ladder(:usual),
    :spell(:asha, :modest),
    :spell(:asha, :hasty),
    :spell(:asha, :strong),
    :change_ladder(:strict),
    :change_ladder(:one_rung),
    :record(:weigher, :asha, :today, :absent),
    :next_day,
    :change_ladder(:usual),
    :next_day,
    :change_ladder(:strict),
    :spell(:asha, :hasty),
    :record(:trainer, :asha, :yesterday, :strong),
    :record(:weigher, :asha, :yesterday, :blank),
    :record(:trainer, :asha, :yesterday, :modest),
    :record(:weigher, :asha, :a_week_ago, :broken),
    :record(:weigher, :asha, :too_late, :broken),
    :record(:trainer, :asha, :too_late, :broken),
    :record(:trainer, :bo, :tomorrow, :strong),
    :set_role(:asha, :weigher),
    :set_left(:asha, true),
    :crash,
    :set_left(:asha, false),
    :record(:trainer, :asha, :today, :strong),
    :set_role(:asha, :learner),
    :spell(:asha, :strong),
  ])
}

test "the server agrees with the model through short days on each ladder" with scenarios {
  compare_after_each([
    :spell(:asha, :four_hours),
    :spell(:asha, :seven_hours),
    :spell(:asha, :brief),
    :spell(:asha, :four_hours),
    :change_ladder(:one_rung),
    :next_day,
    :spell(:asha, :four_hours),
    :change_ladder(:strict),
    :spell(:asha, :seven_hours),
    :spell(:asha, :brief_and_broken),
    :spell(:asha, :brief),
    :record(:weigher, :asha, :a_week_ago, :seven_hours),
    :record(:weigher, :asha, :yesterday, :seven_hours),
  ])
}

test "the server agrees with the model about who has finished, as the top moves" with scenarios {
  compare_after_each([
    :change_ladder(:strict),
    :spell(:asha, :strong),
    :spell(:asha, :strong),
    :change_ladder(:usual),
    :next_day,
    :record(:weigher, :asha, :today, :brief),
    :change_ladder(:one_rung),
    :next_day,
    :change_ladder(:usual),
    :next_day,
    :record(:weigher, :asha, :today, :strong),
  ])
}

// Generated steps seldom weigh several people on one day.
test "the server agrees with the model about everyone else" with scenarios {
  compare_after_each([
    :record(:weigher, :asha, :today, :hasty),
    :record(:weigher, :bo, :today, :broken),
    :record(:weigher, :cy, :today, :brief),
    :record(:trainer, :bo, :today, :modest),
    :next_day,
    :record(:weigher, :cy, :today, :brief_and_broken),
    :record(:weigher, :bo, :today, :absent),
    :record(:weigher, :asha, :today, :strong),
    :record(:weigher, :cy, :yesterday, :blank),
    :record(:weigher, :bo, :yesterday, :absent),
    :record(:weigher, :cy, :yesterday, :four_hours),
    :record(:trainer, :bo, :too_late, :broken),
    :record(:trainer, :asha, :too_late, :broken),
    :set_left(:cy, true),
    :set_role(:bo, :trainer),
    :crash,
  ])
}
