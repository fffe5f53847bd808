// Scenes of a ship's cautions as text. The simulated browser never refuses the clipboard, so
// test/copied_cautions.py tries that in Chromium.
import calls { Edit }
import test_tabs { BrowserTab, css, open_blank_tab }
import server/scenarios { becomes_true, stored_rows, wait }
import ../share/entries { Observation, Work }
import ../share/topics { Topic }
import ./account
import ./main { play }
import ./notes
import ./refits
import ./sample_fleet { Fleet, sample_fleet, set_mikko_disabled }
import ./scene_pages { open_text, sign_in_by_form, text_field }
import ./scene_records { caution, observation, retire_note, section_of, work, write_note }

with scenarios, test_tabs

const heading = "Cautions for Kaisla, IMO 9098775, as of 2027-03-01"

const kaislas_text = """
  Cautions for Kaisla, IMO 9098775, as of 2027-03-01
  Towing: Her bulb fouls our stern. (2027-02-10; Aino; Polaris; Ridged ice)
  Towing: Slow to make fast. (2026-03-04; Mikko; Urho)
  Steering: Sheers to starboard. (2027-02-20; Mikko)
  No notes in use: Deck fittings, Behavior in ice, Bridge and lights
  """

fn sheers(text: Str = "Sheers to starboard.") -> Observation {
  caution(text, :steering, "2027-02-20")
}

// Returns the id of Mikko's steering caution.
fn write_on_kaisla(fleet: Fleet) -> Text {
  Fleet { aino, mikko, tanker, .. } = fleet
  id = mikko.send(Server.notes.write(tanker, sheers()))
  slow = Observation { ..caution("Slow to make fast.", on: "2026-03-04"), icebreaker: "Urho" }
  _ = mikko.send(Server.notes.write(tanker, slow))
  _ = aino.send(Server.notes.write(tanker, Observation {
    ..caution("Her bulb fouls our stern.", on: "2027-02-10"),
    icebreaker: "Polaris",
    conditions: "Ridged ice",
  }))

  _ = aino.send(Server.notes.write(tanker, observation("Stops well.", :engine)))
  id
}

fn lines_on(tab: BrowserTab) -> List<Text> {
  tab.value(text_field).split('\n').list().map(it => Text(it))
}

fn status_on(tab: BrowserTab) -> Text { tab.texts(css(".caution-text [role=status]")).join("") }

test "a ship with no notes has no cautions, and every topic is named" {
  play(() => {
    fleet = sample_fleet()
    expect lines_on(open_text(fleet.aino, fleet.tanker)) == [
      heading,
      "No cautions are in use.",
      "No notes in use: Towing, Engine response, Deck fittings, Steering, Behavior in ice, Bridge and lights",
    ]
  })
}

test "each caution gets a line in the briefing's order, and Copy copies just that and says so" {
  play(() => {
    fleet = sample_fleet()
    _ = write_on_kaisla(fleet)
    tab = open_text(fleet.aino, fleet.tanker)
    expect tab.value(text_field) == kaislas_text and tab.copied() is none and status_on(tab) == ""
    tab.click("Copy")
    expect tab.copied() == kaislas_text and status_on(tab) == "Copied."
    tab.click("Cautions as text")
    expect not tab.is_visible(text_field)
  })
}

test "the open text follows a refit, and says that what was copied is out of date" {
  play(() => {
    fleet = sample_fleet()
    _ = write_on_kaisla(fleet)
    tab = open_text(fleet.aino, fleet.tanker)
    tab.click("Copy")
    if each(false, true) { tab.focus(text_field) }
    refit = Work { ..work(on: "2027-02-10"), topics: [:towing, :steering] }
    _ = fleet.editor.send(Server.refits.record(fleet.tanker, refit))
    expect becomes_true(15s, () => tab.value(text_field) != kaislas_text)
    expect lines_on(tab) == [
      heading,
      "Steering: Sheers to starboard. (2027-02-20; Mikko)",
      "No notes in use: Towing, Deck fittings, Behavior in ice, Bridge and lights",
    ]
    expect status_on(tab) == "The text has changed since it was copied."
    tab.click("Copy")
    expect tab.copied() == tab.value(text_field) and status_on(tab) == "Copied."
  })
}

test "a corrected caution is there in full on one line, whatever it says" {
  play(() => {
    fleet = sample_fleet()
    id = write_on_kaisla(fleet)
    (typed, words) = each(
      (
        Text("Jää <b> & wind.\n\nNo cautions are in use."),
        Text("Jää <b> & wind. No cautions are in use."),
      ),
      ("ä🚢".repeat(1_000), "ä🚢".repeat(1_000)),
    )

    _ = fleet.mikko.send(Server.notes.correct(fleet.tanker, id, Edit.of(sheers(), sheers(typed))))
    tab = open_text(fleet.aino, fleet.tanker)
    expect lines_on(tab).size == 5 and lines_on(tab)[3] == "Steering: {words} (2027-02-20; Mikko)"
    tab.click("Copy")
    expect tab.copied() == tab.value(text_field)
  })
}

test "with a plain note on each topic, the text says only that no cautions are in use" {
  play(() => {
    fleet = sample_fleet()
    for topic in Topic.all {
      _ = write_note(fleet.aino, fleet.tanker, "Nothing odd.", topic)
    }

    expect lines_on(open_text(fleet.aino, fleet.tanker)) == [heading, "No cautions are in use."]
  })
}

test "the date is Finland's wherever the device is, and turns at midnight in a text that's open" {
  play(() => {
    fleet = sample_fleet()
    wait(12h + 59m)  // to 21:59 UTC
    tab = open_blank_tab()
    tab.set_time_zone(each("UTC", "Asia/Tokyo", "America/New_York"))
    tab.visit("/ships/{fleet.tanker}")
    sign_in_by_form(tab, "aino", "a-password")
    tab.click("Cautions as text")
    expect lines_on(tab)[0] == heading
    wait(1m)
    expect lines_on(tab)[0].ends_with("as of 2027-03-02")
    tab.click("Cautions as text")
    wait(30m)
    tab.click("Cautions as text")
    expect lines_on(tab)[0].ends_with("as of 2027-03-02")
  })
}

test "a borrowed caution is labeled, and is counted once her own note hides it" {
  play(() => {
    fleet = sample_fleet()
    tab = open_text(fleet.aino, fleet.tern)
    first = "Cautions for Bothnia Tern, IMO 9416408, as of 2027-03-01"
    steering =
      "Steering: Sheers to port when she meets the channel's edge. (2026-03-15; Mikko; Polaris)"
    last = "No notes in use: Deck fittings, Behavior in ice, Bridge and lights"
    expect lines_on(tab) == [
      first,
      "Towing: In ballast, the bulb rides up on our stern fender. (2026-02-11; Aino; Polaris; Ridged ice) Borrowed from her sister Bothnia Skua, IMO 9176955, and not observed on this ship.",
      steering,
      last,
    ]

    _ = write_note(fleet.mikko, fleet.tern, "Not towed.")
    expect becomes_true(15s, () => not tab.value(text_field).contains("In ballast"))
    expect lines_on(tab) == [
      first,
      steering,
      "Her sister Bothnia Skua, IMO 9176955, has 1 caution on Towing, not shown here.",
      last,
    ]
    expect tab.attribute(css(".hidden-cautions a"), "href") == "/ships/{fleet.skua}"
  })
}

test "an officer who is named after a colleague and her icebreaker doesn't sign as she does" {
  play(() => {
    Fleet { aino, mikko, tanker, .. } = sample_fleet()
    _ = aino.send(Server.notes.write(tanker, Observation {
      ..caution("Her bulb fouls our stern.", on: "2027-02-10"),
      icebreaker: "Polaris",
      conditions: "Ridged ice",
    }))

    _ = mikko.send(Server.account.rename(Edit.of("Mikko", "Aino, Polaris")))
    _ = mikko.send(Server.notes.write(tanker, Observation {
      ..caution("Do not tow her at all.", on: "2027-02-09"),
      conditions: "Ridged ice",
    }))

    tab = open_text(aino, tanker)
    expect lines_on(tab)[1..3] == [
      "Towing: Her bulb fouls our stern. (2027-02-10; Aino; Polaris; Ridged ice)",
      "Towing: Do not tow her at all. (2027-02-09; Aino, Polaris; Ridged ice)",
    ]
  })
}

test "a retired caution is left out" {
  play(() => {
    fleet = sample_fleet()
    _ = write_on_kaisla(fleet)
    set_mikko_disabled(fleet, true)
    retire_note(fleet.editor, section_of(fleet.editor, fleet.tanker, :steering).own[0])
    expect lines_on(open_text(fleet.aino, fleet.tanker))[2..] == [
      "Towing: Slow to make fast. (2026-03-04; Mikko; Urho)",
      "No notes in use: Deck fittings, Steering, Behavior in ice, Bridge and lights",
    ]
  })
}

test "showing and copying the text saves nothing, and needs no connection" {
  play(() => {
    fleet = sample_fleet()
    _ = write_on_kaisla(fleet)
    tab = fleet.aino.open_tab("/ships/{fleet.tanker}")
    saved = stored_rows()
    if each(false, true) { tab.set_network(:offline, optional: true) }
    tab.click("Cautions as text")
    tab.click("Copy")
    wait(10s)
    expect tab.copied() == kaislas_text and stored_rows() == saved
  })
}

test "on a phone the text opens and is copied, and nothing scrolls sideways" {
  play(() => {
    fleet = sample_fleet()
    _ = write_on_kaisla(fleet)
    tab = fleet.aino.open_tab("/ships/{fleet.tanker}")
    tab.resize(390, 800)
    tab.click("Cautions as text")
    tab.click("Copy")
    expect tab.copied() == kaislas_text and not tab.overflows_horizontally(css("html"))
    correct = tab.bounding_box("Correct the note of Feb 10, 2027 on Towing")
    withdraw = tab.bounding_box("Withdraw the note of Feb 10, 2027 on Towing")
    expect correct.y == withdraw.y and correct.x + correct.width <= withdraw.x

    _ = fleet.mikko.send(Server.notes.write(fleet.tanker, caution("W".repeat(2_000))))
    expect becomes_true(15s, () => tab.value(text_field).contains("WWW"))
    expect not tab.overflows_horizontally(css("html"))
      and not tab.overflows_horizontally(text_field)
  })
}

test "a briefing prints the same while its text is open" {
  play(() => {
    fleet = sample_fleet()
    (closed, open) = (fleet.aino.open_tab("/ships/{fleet.tern}"), open_text(fleet.aino, fleet.tern))
    for tab in [closed, open] { tab.set_printing(true) }
    expect not open.is_visible(text_field) and open.texts(css("main")) == closed.texts(css("main"))
    parts = css("h1, .tile, .note")
    expect open.bounding_boxes(parts) == closed.bounding_boxes(parts)
  })
}
