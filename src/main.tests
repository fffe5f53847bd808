// A scene runs the real main on a simulated network, disk and clock. Each feature's scenes are
// beside it, and mishaps.tests has those that span features. They share these helpers:
// - scene_people.tests invites people and signs them in.
// - scene_records.tests makes and reads ships, notes, refits, groups and convoys.
// - scene_pages.tests takes steps on the page.
// - sample_fleet.tests has a fleet to start from.
//
// `Server.FILE.NAME(…)` makes the call that the page would. A client's `send` sends it and returns
// the result, or fails as it would on the page. `post_call` returns the whole reply.
//
// `play` has to be here for `stet eval src/main.stet` to find it. Every file of scenes imports this
// one, so it imports none of them, and a line for `stet eval` imports the helpers that it needs.
import test_tabs
import server/scenarios

with scenarios

// Starts the server and runs a scene.
pub fn play(scene: fn()) {
  settings: [Str] = [
    "ADMIN_EMAIL=editor@example.com",
    "ADMIN_PASSWORD=a-password",
    "SMTP={scenarios.mail_relay_address("smtp")}",
    "MAIL_FROM=app@example.com",
    "SITE_URL=https://app.example",
  ]

  scenarios.run(main, settings: settings, scene)
}

test "the server starts with no settings, and then shows a visitor only the way in" with test_tabs {
  scenarios.run(main, () => {
    tab = test_tabs.open_tab("/")
    expect tab.is_visible("Sign in") and not tab.is_visible("Create an account")
  })
}
