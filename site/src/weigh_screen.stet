// The weigh sheet for one day, which is today unless the address has a date.
import icons { Icon }
import locale
import storage
import time { Date }
import ../../share/ladder { Ladder, Minutes }
import ../../src/weighing { Line, Sheet }
import ./layout { Shell }
import ./sheet_table { SheetTable }
import ./time_select { TimeWorkedSelect }
import ./weigh_dialog { Pick, WeighDialog }

// The time at which everyone stopped, for each day that this weigher has set one. The area
// `:session` is one account's in one tab, and outlasts a reload but not a sign-out.
live sheet_times = storage.slot("sheet-times", Map<Date, Minutes>(), area: :session)

view WeighScreen(edit date: Date? = none) at "/weigh" in Shell {
  live sheet = await Server.weighing.sheet(@date)
  var picked: Pick? = none

  // The full day can be shortened after a time is set, until the first weighing.
  live sheet_time: Minutes? = if @sheet_times.value.get(@sheet.date) is some(minutes)
      and @sheet.ladder is some(ladder)
      and minutes < ladder.full_day {
    minutes
  } else {
    none
  }

  // Today's sheet has no date in its address, so that a screen that's left open turns with the day.
  task follow_today {
    run while @date == @sheet.today

    @date = none
  }

  fn open_dialog(learner_id: Str, ladder: Ladder) {
    line = @sheet.lines.first_where(it => it.slot.learner_id == learner_id) else return
    @picked = Pick { line, ladder, sheet_time: @sheet_time }
  }

  <title>"Weigh sheet"</title>
  <main class="flow">
    <header>
      <hgroup>
        <h1>"Weigh sheet"</h1>
        <p>{locale.date(@sheet.date, :full)}</p>
      </hgroup>
      <DayPicker sheet={@sheet} on.pick={@date = value}/>
    </header>
    if @sheet.refusal is some(reason) {
      <p class="alert warning">{reason}</p>
    } else if @sheet.date != @sheet.today {
      <p class="alert warning">
        "This isn't today's sheet. A change here can move a learner's rung."
      </p>
    }
    if @sheet.ladder is some(ladder) {
      if not @sheet.lines.is_empty() { <Tally lines={@sheet.lines}/> }
      if @sheet.refusal is none and not @sheet.lines.is_empty() {
        <label class="sheet-time">
          "Everyone worked"
          // If the page kept this as typing, it could come back on another day's sheet.
          <TimeWorkedSelect
            key={@sheet.date}
            aria-label="Everyone worked"
            data-never-store=""
            minutes={@sheet_time else ladder.full_day}
            full_day={ladder.full_day}
            on.pick={set_time(@sheet.date, value)}
          />
          <small>"Each new weighing on this sheet starts at this time."</small>
        </label>
      }
      <SheetTable
        lines={@sheet.lines}
        ladder={ladder}
        may_record={@sheet.refusal is none}
        on.pick={open_dialog(value, ladder)}
      />
      if @picked is some(picked) { <WeighDialog picked={picked} on.close={@picked = none}/> }
    } else {
      <p class="empty">"Weighing can begin once a trainer has set the ladder."</p>
    }
  </main>
}

fn set_time(date: Date, minutes: Minutes) {
  @sheet_times.change(times => { times[date] = minutes })
}

view DayPicker(sheet: Sheet, on.pick: Date?) {
  <div class="row picker">
    <button disabled={sheet.date == sheet.today} on.click={on.pick(none)}>"Today"</button>
    <button class="icon" aria-label="The day before" on.click={on.pick(sheet.date.plus_days(-1))}>
      <Icon name={icons.chevron_left}/>
    </button>
    <input class="day" type="date" aria-label="Day" value={sheet.date} on.change={on.pick(value)}/>
    <button
      class="icon"
      aria-label="The day after"
      disabled={sheet.date >= sheet.today}
      on.click={on.pick(sheet.date.plus_days(1))}
    >
      <Icon name={icons.chevron_right}/>
    </button>
  </div>
}

view Tally(lines: List<Line>) {
  live weighed = lines.count(line => line.slot.mark is :weighed(_))
  live absent = lines.count(line => line.slot.mark is :absent)

  <div class="tally">
    <p>"{@weighed} weighed, {@absent} absent, " <b>"{lines.size - @weighed - @absent} to go"</b></p>
    <progress aria-label="Learners recorded" value={@weighed + @absent} max={lines.size}></progress>
  </div>
}
