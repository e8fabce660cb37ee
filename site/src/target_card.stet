// Today's target, and what it would take to move from it.
import ../../share/climb { days_to_rise, JudgedDay, Move, Place, Standing }
import ../../share/ladder { time_text }
import ../../src/progress { LoggedDay }
import ./advice { Advice }
import ./kernel { Kernel }
import ./outcome { MoveBadge, Outcome, ResultBadge }
import ./words { grams }

// `recorded` is today's entry, once there is one.
pub view TargetCard(today: Place, tomorrow: Place, recorded: LoggedDay?) {
  <section class="card target" aria-label="Today's target">
    <div>
      <h2>"Today's target"</h2>
      <p class="figure">{grams(today.target())}</p>
      <p class="care">"with at least " <b>"{today.ladder.whole_percent}% whole"</b></p>
    </div>
    if recorded is some(day) {
      <Result day={day} tomorrow={tomorrow}/>
      <Run standing={tomorrow.standing} advice={advice.once_recorded(today, tomorrow)}/>
    } else {
      <Run standing={today.standing} advice={advice.until_recorded(today, tomorrow.ladder)}/>
    }
  </section>
}

view Result(day: LoggedDay, tomorrow: Place) {
  <div class="result">
    <span class="badges">
      <ResultBadge outcome={Outcome(day.entry.mark, day.judged)}/>
      if day.judged is some(judged) {
        <MoveBadge move={move_to_announce(judged, tomorrow)} to={tomorrow.standing.rung}/>
      }
    </span>
    if day.entry.mark is :weighed(weights) {
      <p>"Weighed today: " <b>{words.total_and_share(weights)}</b></p>
    }
    if day.judged is some(judged) and judged.is_short() {
      <p>
        "A short day of "
        <b>{time_text(judged.weights.minutes)}</b>
        ", so the target was "
        <b>{grams(judged.target)}</b>
      </p>
    }
    <p>
      "Tomorrow's target: "
      <b>"{grams(tomorrow.target())}, {tomorrow.ladder.whole_percent}% whole"</b>
    </p>
  </div>
}

// A rise isn't announced if its rung is gone from tomorrow's ladder.
fn move_to_announce(day: JudgedDay, tomorrow: Place) -> Move {
  if day.move() is :up and tomorrow.standing.rung <= day.rung { :hold } else { day.move() }
}

// A kernel is filled in for each good day, so that the run can be read without the words.
view Run(standing: Standing, advice: Advice) {
  <div class="run" class.at-risk={standing.broken_run > 0}>
    <span role="img" aria-label="{standing.good_run} of {days_to_rise} good days">
      for day in 1..=days_to_rise { <Kernel class.hollow={day > standing.good_run}/> }
    </span>
    <p>{advice.text()}</p>
  </div>
}
