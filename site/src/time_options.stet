// The choices in a select for a length of time.
import ../../share/ladder { quarter_hour }
import ./words

// Each quarter hour in the range. The longest is first, since most days are nearer that end.
pub view TimeOptions(shortest: Int, longest: Int) {
  for quarters in reverse shortest / quarter_hour..=longest / quarter_hour {
    <option value="{quarters * quarter_hour}">{words.time(quarters * quarter_hour)}</option>
  }
}
