// The small pieces that say how a day went, which several tables share.
import icons { Icon }
import ../../share/climb { JudgedDay }
import ../../share/ladder { max_rungs, Rung, time_text }
import ./words { Outcome }

// This shows the move that the day earned on its own ladder, as far as a ladder with this `top`
// allows.
pub view OutcomeBadges(outcome: Outcome, day: JudgedDay?, top: Rung = max_rungs) {
  <span class="badges">
    <span class="badge {outcome.tone}">{outcome.label}</span>
    if day is some(judged) {
      <MoveBadge day={judged} to={min(judged.after.rung, top)}/>
    }
  </span>
}

view MoveBadge(day: JudgedDay, to: Rung) {
  match day.move() {
    :up if to > day.rung => <span class="badge primary">
      <Icon name={icons.arrow_up}/>"Up to rung {to}"
    </span>
    :down => <span class="badge"><Icon name={icons.arrow_down}/>"Down to rung {to}"</span>
    :up | :hold => {}
  }
}

pub view Amount(grams: Int?) {
  if grams is some(known) { {words.grams(known)} } else { <Missing/> }
}

pub view TimeWorked(minutes: Int?) {
  if minutes is some(known) { {time_text(known)} } else { <Missing/> }
}

pub view Share(tenths: Int?) {
  if tenths is some(known) { {words.percent(known)} } else { <Missing/> }
}

view Missing() { <span class="muted missing">"–"</span> }
