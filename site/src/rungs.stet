// A drawing of the ladder, with its top rung first.
import ../../share/ladder { Ladder, Rung }
import ./words { grams }

// `marker` draws whatever stands on a rung.
pub view Rungs(ladder: Ladder, marker: view(Rung), ...ol) {
  <ol class="rungs" reversed ...>
    for rung in reverse 1..=ladder.top() {
      <li>
        <span class="muted">"Rung {rung}"</span>
        <div class="track">
          <b class="bar" style.width="{ladder.target(rung) * 100 / ladder.target(ladder.top())}%">
            {grams(ladder.target(rung))}
          </b>
        </div>
        <div class="marker">marker(rung)</div>
      </li>
    }
  </ol>
}
