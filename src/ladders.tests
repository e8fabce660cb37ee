import test_tabs
import server/scenarios { anonymous }
import ./account { as_trainer }
import ./main { play }

test "a new workshop has no ladder, and a visitor can't ask" with scenarios, test_tabs {
  play(() => {
    expect as_trainer().open_tab("/").is_visible("There's no ladder yet.")
    expect anonymous().send(Server.ladders.current()) fails e and e.kind is :signed_out
  })
}
