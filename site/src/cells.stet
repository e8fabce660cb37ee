// The small pieces that say how a day went, which several tables share.
import icons { Icon }
import ../../share/climb { JudgedDay }
import ../../share/ladder { time_text }
import ./words { Outcome }

pub view OutcomeBadges(outcome: Outcome, day: JudgedDay?) {
  <span class="badges">
    <span class="badge {outcome.tone}">{outcome.label}</span>
    if day is some(judged) { <MoveBadge day={judged}/> }
  </span>
}

view MoveBadge(day: JudgedDay) {
  match day.move() {
    :up => <span class="badge primary">
      <Icon name={icons.arrow_up}/>"Up to rung {day.after.rung}"
    </span>
    :down => <span class="badge">
      <Icon name={icons.arrow_down}/>"Down to rung {day.after.rung}"
    </span>
    :hold => {}
  }
}

pub view Grams(amount: Int?) {
  if amount is some(known) { {words.grams(known)} } else { <Missing/> }
}

pub view TimeWorked(minutes: Int?) {
  if minutes is some(known) { {time_text(known)} } else { <Missing/> }
}

pub view Share(tenths: Int?) {
  if tenths is some(known) { {words.percent(known)} } else { <Missing/> }
}

view Missing() { <span class="muted missing">"–"</span> }
