// How a learner's day went, and the badges that say so.
import icons { Icon }
import ../../share/climb { JudgedDay, Move, Verdict }
import ../../share/ladder { Rung }
import ../../share/marks { Mark }

pub type Outcome = not_recorded | absent | weighed(JudgedDay)

// `judged` is none unless the mark is a weighing.
pub fn Outcome.new(mark: Mark, judged: JudgedDay?) -> Outcome {
  if judged is some(day) { return :weighed(day) }
  if mark is :absent { :absent } else { :not_recorded }
}

pub table tone(verdict: Verdict) -> Literal {
  :met       => "success"
  :slow      => "warning"
  :broken    => "danger"
  :too_short => "muted"
}

// The day's result, and any move that it earned on its own ladder.
pub view OutcomeBadges(outcome: Outcome) {
  <span class="badges">
    <ResultBadge outcome={outcome}/>
    if outcome is :weighed(day) { <MoveBadge move={day.move()} to={day.next_rung()}/> }
  </span>
}

pub view ResultBadge(outcome: Outcome) {
  match outcome {
    :not_recorded => <span class="badge muted">"Not recorded"</span>
    :absent => <span class="badge muted">"Absent"</span>
    :weighed(day) => <span class="badge {tone(day.verdict)}">{day.verdict.label()}</span>
  }
}

pub view MoveBadge(move: Move, to: Rung) {
  match move {
    :up => <span class="badge primary"><Icon name={icons.arrow_up}/>"Up to rung {to}"</span>
    :down => <span class="badge"><Icon name={icons.arrow_down}/>"Down to rung {to}"</span>
    :hold => {}
  }
}
