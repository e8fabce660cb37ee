// The ladder of daily targets.
import ../../src/ladders
import ./layout { Shell }

view LadderScreen() at "/" in Shell {
  live current = await Server.ladders.current()

  <h1>"The ladder"</h1>
  if @current is none { <p class="empty">"There's no ladder yet."</p> }
}
