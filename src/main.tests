// Scenes run the real main on a simulated network, disk and clock. Each starts on Monday
// 2027-03-01, just after 09:00 UTC.
import test_tabs
import server/scenarios

// Starts the server, with a trainer, and runs a scene.
pub fn play(scene: fn()) {
  settings: [Str] = ["ADMIN_EMAIL=trainer@example.com", "ADMIN_PASSWORD=a-password"]
  scenarios.run(main, settings: settings, scene)
}

test "a server with no settings starts, and says how to add a trainer" with scenarios, test_tabs {
  scenarios.run(main, () => {
    expect test_tabs.open_tab("/").has_text(test_tabs.css(".alert"), "ADMIN_EMAIL")
  })
}
