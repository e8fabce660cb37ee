// The form in which a trainer sets the ladder.
import editing { Draft }
import icons { Icon }
import ../../share/ladder {
  eight_hours, Ladder, longest_full_day, max_grams, max_rungs, shortest_full_day,
}
import ../../src/ladders
import ./time_select { TimeOptions }

const suggestion = Ladder {
  targets: [1_000, 1_500, 2_000, 3_000, 4_000, 5_000],
  whole_percent: 80,
  full_day: eight_hours,
}

// Learners keep their rung's number, so rungs are only added and removed at the top.
pub view LadderEditor(saved: Ladder?, on.close) {
  var draft = Draft.of(saved).preset((edit new) => if saved is none { new.set(suggestion) })

  fn add_rung() {
    highest = @draft.targets.last()?.value() else 0
    @draft.targets.add().set(min(highest + 500, max_grams))
  }

  <form
    edits={edit @draft}
    key={1}
    on.submit={
      await Server.ladders.set(form)
      on.close()
    }
  >
    <div>
      <label>
        "Kernels that must be whole"
        <span class="input">
          <input aria-label="Whole share" inputmode="numeric" value={edit @draft.whole_percent}/>
          <span>"%"</span>
        </span>
      </label>
    </div>
    <div>
      <label>
        "A full day"
        <select aria-label="Full day" value={edit @draft.full_day}>
          <TimeOptions shortest={shortest_full_day} longest={longest_full_day}/>
        </select>
      </label>
    </div>
    <fieldset form-part={edit @draft.targets}>
      <legend>"A full day's weight on each rung, whole and broken together"</legend>
      <div class="targets">
        for i, _ in @draft.targets key i {
          <div>
            <label>
              "Rung {i + 1}"
              <span class="input">
                <input
                  aria-label="Rung {i + 1}"
                  inputmode="numeric"
                  value={edit @draft.targets[i]}
                />
                <span>"g"</span>
              </span>
            </label>
          </div>
        }
      </div>
    </fieldset>
    <div class="row">
      <button
        type="button"
        class="small"
        disabled={@draft.targets.size >= max_rungs}
        on.click={add_rung()}
      >
        <Icon name={icons.plus}/>
        "Add a rung"
      </button>
      <button
        type="button"
        class="small"
        disabled={@draft.targets.size <= 1}
        on.click={_ = @draft.targets.pop()}
      >
        <Icon name={icons.minus}/>
        "Remove the top rung"
      </button>
    </div>
    <footer>
      <button type="button" on.click={on.close()}>"Cancel"</button>
      <button class="primary">"Save the ladder"</button>
    </footer>
  </form>
}
