// What's copied and printed while the page can't be brought up to date.
import test_tabs { BrowserTab, css }
import server/scenarios { becomes_true, wait }
import ../share/entries { Observation }
import ./convoys { make_convoy }
import ./main { play }
import ./notes { caution }
import ./sample_fleet { sample_fleet }

with scenarios, test_tabs

const field = "Text of her cautions"
const warning = "Warning: this couldn't be brought up to date, and may lack newer cautions."

fn dismiss_notices(tab: BrowserTab) {
  for _ in 0..tab.count(css("#notices button", text: "Dismiss")) {
    tab.press_in(css("#notices > :first-child button", text: "Dismiss"), "enter")
  }
}

test "with the link down, the text has a warning and no date until the page has caught up" {
  play(() => {
    fleet = sample_fleet()
    tab = fleet.aino.open_tab("/ships/{fleet.tanker}")
    tab.click("Cautions as text")
    tab.set_network(:offline)
    _ = fleet.mikko.send(Server.notes.write(fleet.tanker, Observation {
      ..caution("Her bulb fouls our stern.", on: "2027-02-10"),
      icebreaker: "Urho",
    }))

    stale = """
      Cautions for Kaisla, IMO 9098775. {warning}
      No cautions are in use.
      No notes in use: Towing, Engine response, Deck fittings, Steering, Behavior in ice, Bridge and lights
      """
    wait(1m)
    tab.click("Copy")
    expect tab.value(field) == stale and tab.copied() == stale
    tab.click("Dismiss")
    expect tab.value(field) == stale
    for _ in 0..2 { tab.click("Cautions as text") }
    expect tab.value(field) == stale
    wait(24h)
    expect tab.value(field) == stale

    tab.set_network(:ok)
    expect becomes_true(1m, () => not tab.value(field).contains(warning))
    expect tab.value(field) == """
      Cautions for Kaisla, IMO 9098775, as of 2027-03-02
      Towing: Her bulb fouls our stern. (2027-02-10; Mikko; Urho)
      No notes in use: Engine response, Deck fittings, Steering, Behavior in ice, Bridge and lights
      """
  })
}

test "with the link down, what's printed begins with the warning until the page has caught up" {
  play(() => {
    fleet = sample_fleet()
    convoy = make_convoy(fleet.aino, [fleet.tern, fleet.skua])
    tab = fleet.aino.open_tab(each("/ships/{fleet.tern}", "/convoys/{convoy.id}"))
    heading = tab.bounding_box(css("h1"))
    tab.set_network(:offline)
    wait(1m)
    dismiss_notices(tab)
    expect not tab.is_visible(warning) and tab.bounding_box(css("h1")) == heading
    tab.set_printing(true)
    expect tab.texts(css("main"))[0].starts_with(warning)

    tab.set_network(:ok)
    expect becomes_true(1m, () => not tab.is_visible(warning))
  })
}
