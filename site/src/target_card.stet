// Today's target, and what it would take to move from it.
import ../../share/climb { days_to_rise, JudgedDay, Move, Place }
import ../../share/ladder { Ladder, time_text }
import ../../src/progress { LoggedDay }
import ./kernel { Kernel }
import ./outcome { MoveBadge, Outcome, ResultBadge }
import ./words { grams }

// `recorded` is today's entry, once there is one.
pub view TargetCard(today: Place, tomorrow: Place, recorded: LoggedDay?) {
  <section class="card target" aria-label="Today's target">
    <div>
      <h2>"Today's target"</h2>
      <p class="figure">{grams(target(today))}</p>
      <p class="care">"with at least " <b>"{today.ladder.whole_percent}% whole"</b></p>
    </div>
    if recorded is some(day) {
      <Result day={day} tomorrow={tomorrow}/>
      <Run place={tomorrow} today={today} next_ladder={tomorrow.ladder}/>
    } else {
      <Run place={today} today={today} next_ladder={tomorrow.ladder}/>
    }
  </section>
}

fn target(place: Place) -> Int { place.ladder.target(place.standing.rung) }

view Result(day: LoggedDay, tomorrow: Place) {
  <div class="result">
    <span class="badges">
      <ResultBadge outcome={Outcome(day.entry.mark, day.judged)}/>
      if day.judged is some(judged) {
        <MoveBadge move={move_to_announce(judged, tomorrow)} to={tomorrow.standing.rung}/>
      }
    </span>
    if day.entry.mark is :weighed(weights) {
      <p>"Weighed today: " <b>{words.total_and_share(weights)}</b></p>
    }
    if day.judged is some(judged) and judged.is_short() {
      <p>
        "A short day of "
        <b>{time_text(judged.weights.minutes)}</b>
        ", so the target was "
        <b>{grams(judged.target)}</b>
      </p>
    }
    <p>
      "Tomorrow's target: "
      <b>"{grams(target(tomorrow))}, {tomorrow.ladder.whole_percent}% whole"</b>
    </p>
  </div>
}

// A rise isn't announced if its rung is gone from tomorrow's ladder.
fn move_to_announce(day: JudgedDay, tomorrow: Place) -> Move {
  if day.move() is :up and tomorrow.standing.rung <= day.rung { :hold } else { day.move() }
}

// A kernel is filled in for each good day, so that the run can be read without the words.
view Run(place: Place, today: Place, next_ladder: Ladder) {
  <div class="run" class.at-risk={place.standing.broken_run > 0}>
    <span role="img" aria-label="{place.standing.good_run} of {days_to_rise} good days">
      for day in 1..=days_to_rise { <Kernel class.hollow={day > place.standing.good_run}/> }
    </span>
    <p>{advice(place, today, next_ladder)}</p>
  </div>
}

// `place` is where the learner starts their next day's work, which is today's until it's recorded.
// A move applies tomorrow at the earliest, so it leads to a target on tomorrow's ladder. If that
// ladder is new, the weight can go the other way from the move, and then the rung is named.
fn advice(place: Place, today: Place, next_ladder: Ladder) -> Text {
  rung = place.standing.rung
  if place.standing.broken_run > 0 {
    if rung == 1 {
      return "Go gently. Whole kernels matter more than the weight."
    }

    lower = min(rung - 1, next_ladder.top())
    outcome = if next_ladder.target(lower) < target(place) {
      "eases the target to {grams(next_ladder.target(lower))}"
    } else {
      "moves you down to rung {lower}"
    }

    return "Go gently. One more day with too many broken {outcome}."
  }

  if rung == place.ladder.top() {
    if today.standing.rung == today.ladder.top() {
      return "This is the top of the ladder. Keep those kernels whole!"
    }

    if rung > today.standing.rung {
      return "You reach the top of the ladder tomorrow. Keep those kernels whole!"
    }
  }

  if rung >= next_ladder.top() {
    return "Tomorrow's ladder goes no higher. Keep those kernels whole!"
  }

  days_left = max(days_to_rise - place.standing.good_run, 1)
  days = if days_left == days_to_rise {
    "{days_left} good days in a row"
  } else {
    days_left.with_noun("more good day", "more good days")
  }

  next_target = next_ladder.target(rung + 1)
  goal = if next_target > target(place) { grams(next_target) } else { "rung {rung + 1}" }
  "{days} to move up to {goal}."
}
