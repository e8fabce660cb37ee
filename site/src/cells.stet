// The figures in a table's cells, each of which is a dash if it's missing.
import ../../share/ladder { time_text }
import ./words

pub view Amount(grams: Int?) {
  if grams is some(known) { {words.grams(known)} } else { <Missing/> }
}

pub view TimeWorked(minutes: Int?) {
  if minutes is some(known) { {time_text(known)} } else { <Missing/> }
}

pub view Share(tenths: Int?) {
  if tenths is some(known) { {words.percent(known)} } else { <Missing/> }
}

view Missing() { <span class="muted missing">"–"</span> }
