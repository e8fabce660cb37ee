// A drawing of the ladder, with its top rung first.
import ../../share/ladder { Ladder, Rung }
import ./kernel { Kernel }
import ./words { grams }

// `current` is the rung to pick out, and `note` draws what goes beside each rung.
pub view Rungs(ladder: Ladder, current: Rung? = none, note: view(Rung)) {
  <ol class="rungs" reversed>
    for rung in reverse 1..=ladder.top() {
      <li aria-current={if rung == current { "step" }}>
        <span class="muted">"Rung {rung}"</span>
        <div>
          <b class="bar" style.width="{ladder.target(rung) * 100 / ladder.target(ladder.top())}%">
            if rung == current { <Kernel/> }
            {grams(ladder.target(rung))}
          </b>
        </div>
        <div class="note">note(rung)</div>
      </li>
    }
  </ol>
}
