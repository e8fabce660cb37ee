// The ladder of daily targets.
import ../../src/ladders
import ./layout { Layout }

view LadderScreen() at "/" in Layout {
  live current = await Server.ladders.current()

  <h1>"The ladder"</h1>
  if @current is none { <p class="empty">"There's no ladder yet."</p> }
  <button on.click={Server.sign_out("/")}>"Sign out"</button>
}
