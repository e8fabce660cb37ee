// The choices in a select for a length of time.
import ../../share/ladder { quarter_hour, time_text }

// Each quarter hour in the range. The longest is first, since most days are nearer that end.
pub view TimeOptions(shortest: Int, longest: Int) {
  for quarters in reverse shortest / quarter_hour..=longest / quarter_hour {
    <option value="{quarters * quarter_hour}">{time_text(quarters * quarter_hour)}</option>
  }
}
