// The ladder of daily targets, and how people move on it.
import icons { Icon }
import widgets/dialog
import ../../share/ladder { Ladder, time_text }
import ../../src/account
import ../../src/ladders
import ./ladder_editor { LadderEditor }
import ./layout { Shell }
import ./rungs { Rungs }
import ./time_zone_form { TimeZoneCard }

view LadderScreen() at "/ladder" in Shell {
  live me = await Server.account.me()
  live current = await Server.ladders.current()
  var is_editing = false

  <title>"The ladder"</title>
  <main class="flow">
    <header>
      <hgroup><h1>"The ladder"</h1><p>"Everyone starts on rung 1."</p></hgroup>
      if @me.allowed.has(:run_workshop) {
        <button class="primary" on.click={@is_editing = true}>
          if @current.today is none { "Set the ladder" } else { "Change the ladder" }
        </button>
      }
    </header>
    <div class="columns">
      <div class="stack">
        if @current.today is some(today) {
          <Version title="Today" ladder={today}/>
          if @current.tomorrow is some(tomorrow) and tomorrow != today {
            <Version title="From tomorrow" ladder={tomorrow}/>
          }
        } else {
          <p class="empty">
            "There's no ladder yet. Weighing can begin once a trainer has set it."
          </p>
        }
      </div>
      <div class="stack">
        <HowItWorks/>
        if @me.allowed.has(:run_workshop) { <TimeZoneCard/> }
      </div>
    </div>
  </main>
  if @is_editing {
    <dialog.AlertDialog aria-label="Set the ladder" on.close={@is_editing = false}>
      <h2>"Set the ladder"</h2>
      <p class="muted">
        "Once weighing has begun, a change starts tomorrow. Learners keep their rung's number."
      </p>
      <LadderEditor saved={@current.tomorrow} on.close={@is_editing = false}/>
    </dialog.AlertDialog>
  }
}

view Version(title: Str, ladder: Ladder) {
  <section class="card stack" aria-label={title}>
    <div class="row">
      <h2>{title}</h2>
      <span class="badge primary end">"At least {ladder.whole_percent}% whole"</span>
    </div>
    <p class="muted full-day">
      "These are for a full day of " <b>{time_text(ladder.full_day)}</b> "."
    </p>
    <Rungs ladder={ladder}/>
  </section>
}

view HowItWorks() {
  <section class="card stack">
    <h2>"How you move"</h2>
    <ul class="list">
      <li>
        <Icon name={icons.arrow_up} class="success"/>
        <div>
          "Up a rung"
          <small>"Three days in a row with enough weight and enough whole kernels."</small>
        </div>
      </li>
      <li>
        <Icon name={icons.equal} class="muted"/>
        <div>
          "Stay"<small>"A careful day that's short of the weight never costs you a rung."</small>
        </div>
      </li>
      <li>
        <Icon name={icons.arrow_down} class="danger"/>
        <div>
          "Down a rung"
          <small>"Two days in a row with too many broken, so you have time to take care."</small>
        </div>
      </li>
      <li>
        <Icon name={icons.clock} class="muted"/>
        <div>
          "A short day"
          <small>
            "The weight shrinks with the time: half a day asks for half of it. The whole share stays the same."
          </small>
        </div>
      </li>
      <li>
        <Icon name={icons.clock_alert} class="muted"/>
        <div>
          "Less than half a day"
          <small>
            "A careful day is too short to count, so nothing changes. Too many broken always counts."
          </small>
        </div>
      </li>
      <li>
        <Icon name={icons.calendar_off} class="muted"/>
        <div>"Absent"<small>"Nothing changes. You carry on where you left off."</small></div>
      </li>
    </ul>
  </section>
}
