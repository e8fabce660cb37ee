// Selects for a length of time.
import ../../share/ladder { FullDay, Minutes, quarter_hour, time_text }

pub view TimeWorkedSelect(minutes: Minutes, full_day: FullDay, on.pick: Minutes, ...select) {
  <select value={minutes} on.change={on.pick(value)} ...>
    <option value="{full_day}">"{time_text(full_day)} (full day)"</option>
    <TimeOptions shortest={quarter_hour} longest={full_day - quarter_hour}/>
  </select>
}

// Each quarter hour in the range. The longest is first, since most days are nearer that end.
pub view TimeOptions(shortest: Int, longest: Int) {
  for quarters in reverse shortest / quarter_hour..=longest / quarter_hour {
    <option value="{quarters * quarter_hour}">{time_text(quarters * quarter_hour)}</option>
  }
}
