// What's copied and printed while the page can't be brought up to date.
import test_server
import test_tabs { BrowserTab, css }
import server/scenarios { becomes_true, wait }
import ../share/entries { Observation }
import ./main { play }
import ./notes
import ./sample_fleet { Fleet, sample_fleet }
import ./scene_pages { open_text, text_field }
import ./scene_records { caution, make_convoy, write_note }

with scenarios, test_tabs

const warning = "Warning: this couldn't be brought up to date, and may lack newer cautions."

fn dismiss_notices(tab: BrowserTab) {
  for _ in 0..tab.count(css("#notices button", text: "Dismiss")) {
    tab.press_in(css("#notices > :first-child button", text: "Dismiss"), "enter")
  }
}

test "with the link down, the text has a warning and no date until the page has caught up" {
  play(() => {
    fleet = sample_fleet()
    wait(12h + 50m)  // to 23:50 in Finland
    tab = open_text(fleet.aino, fleet.tanker)
    tab.set_network(:offline)
    _ = fleet.mikko.send(Server.notes.write(fleet.tanker, Observation {
      ..caution("Her bulb fouls our stern.", on: "2027-02-10"),
      icebreaker: "Urho",
    }))

    stale = """
      Cautions for Kaisla, IMO 9098775. {warning}
      No cautions are in use.
      No notes in use: Towing, Engine response, Deck fittings, Steering, Behavior in ice, Bridge and lights
      """
    wait(1m)
    tab.click("Copy")
    expect tab.value(text_field) == stale and tab.copied() == stale
    tab.click("Dismiss")
    expect tab.value(text_field) == stale
    for _ in 0..2 { tab.click("Cautions as text") }
    expect tab.value(text_field) == stale
    wait(15m)
    expect tab.value(text_field) == stale

    tab.set_network(:ok)
    expect becomes_true(1m, () => not tab.value(text_field).contains(warning))
    expect tab.value(text_field) == """
      Cautions for Kaisla, IMO 9098775, as of 2027-03-02
      Towing: Her bulb fouls our stern. (2027-02-10; Mikko; Urho)
      No notes in use: Engine response, Deck fittings, Steering, Behavior in ice, Bridge and lights
      """
  })
}

test "with the link down, what's printed begins with the warning until the page has caught up" {
  play(() => {
    fleet = sample_fleet()
    convoy = make_convoy(fleet.aino, [fleet.tern, fleet.skua])
    tab = fleet.aino.open_tab(
      each("/ships/{fleet.tern}", "/convoys/{convoy.id}", "/groups/{fleet.group}", "/notes")
    )
    heading = tab.bounding_box(css("h1"))
    tab.set_network(:offline)
    wait(1m)
    dismiss_notices(tab)
    expect not tab.is_visible(warning) and tab.bounding_box(css("h1")) == heading
    tab.set_printing(true)
    expect tab.texts(css("main"))[0].starts_with(warning)

    tab.set_network(:ok)
    expect becomes_true(1m, () => not tab.is_visible(warning))
  })
}

test "the warning stays while the server answers everything but the briefing" {
  play(() => {
    fleet = sample_fleet()
    convoy = make_convoy(fleet.aino, [fleet.tanker])
    (address, query) =
      each((Text("/ships/{fleet.tanker}"), "of_ship"), (Text("/convoys/{convoy.id}"), "of_convoy"))
    tab = fleet.aino.open_tab(address)
    tab.set_network(:offline)
    wait(10s)
    dismiss_notices(tab)
    tab.set_network(:lost_reply(test_server.every_time), only: query)
    wait(2m)
    expect tab.count(css(".printed-warning")) == 1
    tab.set_network(:ok)
    expect becomes_true(1m, () => tab.count(css(".printed-warning")) == 0)
  })
}

test "the warning stays on a briefing that Back brings up during the outage" {
  play(() => {
    fleet = sample_fleet()
    tab = fleet.aino.open_tab("/ships/{fleet.tern}")
    tab.click(css(".sister a", text: "Bothnia Skua"))
    tab.set_network(:offline)
    wait(10s)
    dismiss_notices(tab)
    tab.back()
    tab.click("Cautions as text")
    expect tab.value(text_field).starts_with("Cautions for Bothnia Tern, IMO 9416408. {warning}\n")
  })
}

// ## Any run of outages

// A link that's `silent` takes requests and brings no replies, so nothing tells the page at once.
type Link = up | offline | silent
type Seconds = Int where 1 <= it <= 60

// `save` is a change of Aino's own, which holds up the page's queries while it's unanswered.
type Step = link(Link, Seconds) | write | dismiss | reopen | save
type Steps = List<Step> where it.size <= 12

fn set_link(fleet: Fleet, tab: BrowserTab, link: Link) {
  match link {
    :up => tab.set_network(:ok)
    :offline => tab.set_network(:offline, optional: true)
    :silent => {
      tab.set_network(:lost_reply(test_server.every_time), only: "/_calls/", optional: true)

      // That spares the request that the server is holding, so a change has it answered now.
      _ = write_note(fleet.mikko, fleet.tanker, "Plain.")
    }
  }
}

// Takes the steps on Kaisla's text, and judges it every second.
fn check_outages(steps: [Step]) {
  fleet = sample_fleet()
  _ = write_note(fleet.aino, fleet.tanker, "Plain.")
  tab = open_text(fleet.aino, fleet.tanker)
  var is_up = true, seconds_so = 0, written = 0, written_at_warning = 0, has_saved = false
  for step in steps {
    match step {
      :write => {
        _ = fleet.mikko.send(Server.notes.write(fleet.tanker, caution("Sheers.")))
        written += 1
      }
      :dismiss => dismiss_notices(tab)
      :reopen => for _ in 0..2 { tab.press_in("Cautions as text", "enter") }
      :save => if not has_saved {
        tab.press_in(css(".author-buttons button", text: "Withdraw"), "enter")
        tab.press_in(css("dialog button", text: "Withdraw"), "enter")
        has_saved = true
      }
      :link(link, seconds) => {
        set_link(fleet, tab, link)
        if is_up != (link is :up) { (is_up, seconds_so) = (link is :up, 0) }
        for _ in 0..seconds {
          wait(1s)
          seconds_so += 1
          text = tab.value(text_field)
          shown = text.lines().count(line => line.contains("Sheers."))
          if text.contains(warning) {
            expect not text.contains("as of") and not (is_up and seconds_so > 45)
            written_at_warning = written
          } else {
            expect shown >= written_at_warning and (is_up or seconds_so <= 45)
            expect not tab.screen().contains("This page couldn't be brought up to date")
            if is_up and seconds_so > 45 { expect shown == written }
          }
        }
      }
    }
  }
}

test "the text warns within 45 seconds of any outage, and until it has caught up" (steps: Steps) {
  set_time_limit(120s)
  play(() => check_outages(steps + [:link(:silent, 50), :write, :dismiss, :link(:up, 50)]))
}

test "the text warns though the page only says that it's waiting for a save" {
  play(() => check_outages([
    :link(:silent, 1), :save, :link(:silent, 35), :dismiss, :link(:silent, 60),
  ]))
}

test "the text warns again if the link only comes back for a moment after a notice is dismissed" {
  set_time_limit(120s)
  play(() => {
    // It has to fall between two of the page's own tries, so this tries many timings.
    moment = Seconds.of(each(1..=12)) else never
    check_outages([
      :link(:silent, each(45, 50, 55)),
      :dismiss,
      :link(:up, moment),
      :link(:silent, 60),
    ])
  })
}
