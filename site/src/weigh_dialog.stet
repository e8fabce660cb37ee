// Where a weigher types one learner's weights and time, and sees what they'll mean before saving
// them.
import calls { Seen }
import locale
import widgets/dialog
import widgets/toasts
import ../../share/climb { Grams, Weights }
import ../../share/ladder { Ladder, Minutes }
import ../../share/marks { Mark }
import ../../src/weighing { Line }
import ./outcome { OutcomeBadges }
import ./time_select { TimeWorkedSelect }
import ./words { grams }

// A weight of this many times the target is more likely to be a typing mistake than a good day.
const suspicious_times_target = 3

// A line of a sheet, with that sheet's ladder and time, as they were when the weigher picked it.
pub data Pick { line: Line, ladder: Ladder, sheet_time: Minutes? }

// This follows its own day, since midnight or Back can turn the sheet behind it to another.
pub view WeighDialog(picked: Pick, on.close) {
  live sheet = Server.weighing.sheet(picked.line.slot.date)
  live line = @sheet?.lines.first_where(it => it.slot.learner_id == picked.line.slot.learner_id)
    else picked.line

  // The day as the weigher picked it, until they're told that it has changed. This isn't left to
  // `calls.deciding_on`, which misses a change that comes with a query's first answer.
  var seen = picked.line.slot

  fn record(mark: Mark) {
    // allow(unchecked-edit): `seen` is a var, so no refresh changes it.
    await Server.weighing.record(Seen.of(@seen), mark) catch error {
      if error.code == "changed_elsewhere" { @seen = @line.slot }
      fail error
    }
  }

  <LineDialog
    line={@line}
    ladder={@sheet?.ladder else picked.ladder}
    sheet_time={picked.sheet_time}
    on.record={await record(value)}
    on.close={on.close()}
  />
}

view LineDialog(line: Line, ladder: Ladder, sheet_time: Minutes?, on.record: Mark, on.close) {
  live start = line.start.on(ladder)
  var whole: Grams? = line.slot.mark.weights()?.whole
  var broken: Grams? = line.slot.mark.weights()?.broken

  // With none chosen, the time follows the ladder, which can change before the first weighing.
  var chosen: Minutes? = if line.slot.mark is :blank {
    sheet_time
  } else {
    line.slot.mark.weights()?.minutes
  }

  live minutes: Minutes = @chosen else ladder.full_day
  live target = ladder.day_target(@start.rung, @minutes)

  fn save(mark: Mark) {
    await on.record(mark)
    toasts.show("{line.name}: {words.describe(mark)}.", kind: :success)

    // With `await`, this would close the next learner's dialog if this one has already gone.
    on.close()
  }

  fn save_weights(whole_grams: Grams, broken_grams: Grams) {
    weights = weights_of(whole_grams, broken_grams, @minutes)
      else fail calls.invalid("That's 0 g in all. If they didn't work, mark them absent.")
    if weights.total() >= suspicious_times_target * @target {
      detail = "That's far above {line.name}'s target of {words.target_in(@target, @minutes, ladder.full_day)}."
      if not await dialog.confirm(
        "Is {grams(weights.total())} right?",
        detail: detail,
        accept: "Yes, save it",
      ) {
        return
      }
    }

    await save(:weighed(weights))
  }

  <dialog.Dialog aria-label="Weights for {line.name}" on.close={on.close()}>
    <hgroup>
      <h2>{line.name}</h2>
      <p>"{locale.date(line.slot.date, :full)}"</p>
    </hgroup>
    // allow(unchecked-edit): the call takes a Seen of the day, so it can't undo an unseen change.
    <form key={(line.slot.learner_id, line.slot.date)} on.submit={await save_weights(form)}>
      <p>
        "Rung {@start.rung}: "
        <b>{words.target_in(@target, @minutes, ladder.full_day)}</b>
        ", at least "
        <b>"{ladder.whole_percent}%"</b>
        " whole"
      </p>
      if line.recorded_by is some(name) {
        <p class="alert">
          "{name} put down: {words.describe(line.slot.mark)}. If you change it, both stay in the log."
        </p>
      }
      <div class="scales">
        <GramsField label="Whole" name="whole_grams" amount={edit @whole} autofocus/>
        <GramsField label="Broken" name="broken_grams" amount={edit @broken}/>
      </div>
      <label>
        "Time worked"
        <TimeWorkedSelect
          aria-label="Time worked"
          minutes={@minutes}
          full_day={ladder.full_day}
          on.pick={@chosen = value}
        />
      </label>
      <Preview line={line} ladder={ladder} weights={weights_of(@whole, @broken, @minutes)}/>
      <footer>
        if line.slot.mark is not :blank {
          <button type="button" class="ghost" on.click={await save(:blank)}>"Clear"</button>
        }
        if line.slot.mark is not :absent {
          <button type="button" class="ghost" on.click={await save(:absent)}>"Mark absent"</button>
        }
        <button type="button" class="end" on.click={on.close()}>"Cancel"</button>
        <button class="primary">"Save"</button>
      </footer>
    </form>
  </dialog.Dialog>
}

fn weights_of(typed_whole: Grams?, typed_broken: Grams?, minutes: Minutes) -> Weights? {
  (whole, broken) = (try typed_whole, try typed_broken)
  if whole + broken > 0 { Weights { whole, broken, minutes } } else { none }
}

view GramsField(label: Str, edit amount: Grams?, ...input) {
  <div>
    <label>
      {label}
      <span class="input">
        <input
          aria-label="{label} grams"
          inputmode="numeric"
          autocomplete="off"
          required
          value={edit @amount}
          ...
        />
        <span>"g"</span>
      </span>
    </label>
  </div>
}

view Preview(line: Line, ladder: Ladder, weights: Weights?) {
  <div class="preview" role="status">
    if weights is some(typed) {
      day = line.start.work_day(line.slot.date, typed, ladder)
      <b>{words.total_and_share(typed)}</b>
      <OutcomeBadges outcome={:weighed(day)}/>
    } else {
      <span class="muted">"Type both weights to see how the day went."</span>
    }
  </div>
}
