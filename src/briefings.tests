import test_tabs { css }
import server/scenarios { anonymous }
import ./main { play }
import ./notes
import ./sample_fleet { sample_fleet }
import ./scene_people { new_officer, signed_in }
import ./scene_records { add_ship, caution, record_refit, section_of, texts, write_note }

with scenarios

test "a briefing has every topic, and each has only that ship's notes on it" {
  play(() => {
    ann = new_officer("ann")
    (tern, skua) = (add_ship(ann, "Tern"), add_ship(ann, "Skua"))
    _ = write_note(ann, tern, "Tows well.")
    _ = write_note(ann, tern, "Slow astern.", topic: :engine)
    _ = write_note(ann, skua, "Sheers on the wire.")
    sections = ann.send(Server.briefings.of_ship(tern)).sections
    expect sections.map(it => texts(it.own).join(""))
      == ["Tows well.", "Slow astern.", "", "", "", ""]
    expect section_of(ann, skua, :engine).borrowed.is_empty()
  })
}

test "a visitor gets no briefing, and can't tell whether a ship is in the register" {
  play(() => {
    id = each(add_ship(new_officer("ann"), "Tern"), "no-such-ship")
    expect anonymous().send(Server.briefings.of_ship(id)) fails e and e.kind is :signed_out
  })
}

// ## Through the page

test "an officer looks a ship up, and sees what's her own, what's borrowed and what's missing"
    with test_tabs {
  play(() => {
    tab = sample_fleet().aino.open_tab("/")
    tab.click("Bothnia Tern")
    expect tab.texts(css(".tile .count"))
      == ["2 borrowed", "1 own note", "None since refit", "2 own notes", "No notes", "No notes"]
    expect tab.texts(css(".tile .badge")) == ["1 caution", "1 caution"]
    expect tab.texts(css(".own .note-text")) == [
      "Goes astern within 25 seconds. Three cables is enough.",
      "Caution: Sheers to port when she meets the channel's edge.",
      "Follows a channel well, but needs room in a bend.",
    ]
    expect tab.texts(css(".gap")) == [
      "Nothing is borrowed from Nordic Gull, because of a refit.",
      "Nothing has been noted since her refit, and her sisters' notes no longer apply.",
      "She has no notes of her own. Nothing is borrowed from Nordic Gull, because of a refit.",
      "Nothing has been noted on her or her sisters.",
    ]
  })
}

test "each borrowed note names its ship, and leads to her" with test_tabs {
  play(() => {
    fleet = sample_fleet()
    tab = fleet.aino.open_tab("/ships/{fleet.tern}")
    expect tab.texts(css("#topic-towing .note-text")) == [
      "Caution: In ballast, the bulb rides up on our stern fender.",
      "Sits well in the notch when loaded, up to 8 knots.",
    ]
    label = "Borrowed from her sister Bothnia Skua, IMO 9176955, and not observed on this ship"
    expect tab.texts(css(".note-label")) == [label, label]
    expect tab.texts(css("#topic-towing .byline"))[0]
      == "Feb 11, 2026 · Aino · Polaris · Ridged ice"

    tab.click(css(".caution .note-label a"))
    expect tab.texts(css("h1")) == ["Bothnia Skua"] and tab.count(css("#topic-towing .own")) == 2
  })
}

test "notes that are borrowed from two sisters each have their own ship's name, number and link"
    with test_tabs {
  play(() => {
    fleet = sample_fleet()
    _ = write_note(fleet.aino, fleet.skua, "Two searchlights.", :bridge, on: "2027-02-02")
    _ = write_note(fleet.aino, fleet.gull, "One searchlight.", :bridge)
    tab = fleet.aino.open_tab("/ships/{fleet.tern}")
    expect tab.texts(css("#topic-bridge .note > p")) == [
      "Borrowed from her sister Bothnia Skua, IMO 9176955, and not observed on this ship",
      "Two searchlights.",
      "Borrowed from her sister Nordic Gull, IMO 9725134, and not observed on this ship",
      "One searchlight.",
    ]
    expect tab.attribute(css("#topic-bridge a", text: "Bothnia Skua"), "href")
      == "/ships/{fleet.skua}"
    expect tab.attribute(css("#topic-bridge a", text: "Nordic Gull"), "href")
      == "/ships/{fleet.gull}"
  })
}

test "25 notes on one topic are all on her page and her sister's, with the cautions first"
    with test_tabs {
  play(() => {
    fleet = sample_fleet()
    var cautions = List<Text>(), others = List<Text>()
    for number in 1..=25 {
      (text, day) = (Text("Note {number}"), Text("2027-02-{number.zero_pad(2)}"))
      if number is 2 | 13 | 24 {
        _ = fleet.aino.send(Server.notes.write(fleet.skua, caution(text, :bridge, day)))
        cautions.insert(0, "Caution: {text}")
      } else {
        _ = write_note(fleet.aino, fleet.skua, text, :bridge, day)
        others.insert(0, text)
      }
    }

    tab = fleet.mikko.open_tab("/ships/{fleet.skua}")
    expect tab.texts(css("#topic-bridge .own .note-text")) == cautions + others
    tab.visit("/ships/{fleet.tern}")
    expect tab.texts(css("#topic-bridge .borrowed .note-text")) == cautions + others
  })
}

test "a topic and its tile say how many cautions her own note hides, on paper too" with test_tabs {
  play(() => {
    fleet = sample_fleet()
    _ = write_note(fleet.mikko, fleet.tern, "Not towed.", on: "2027-03-01")
    _ = fleet.mikko.send(Server.notes.write(fleet.gull, caution("Surges.", on: "2027-03-01")))
    tab = fleet.aino.open_tab("/?search=tern")
    expect tab.name_of(css("td .mark:first-child:not(.has-caution)")) == "Towing: 1 own note"

    // Gull's towing was refitted, and so was Tern's engine, on which Skua has a caution.
    tab.click("Bothnia Tern")
    if each(false, true) { tab.set_printing(true) }
    warning = "Her sister Bothnia Skua, IMO 9176955, has 1 caution on this topic, not shown here."
    expect tab.texts(css("#topic-towing li, #topic-towing .note-text")) == [warning, "Not towed."]
    expect tab.texts(css(".hidden-cautions")) == [warning]
    expect tab.texts(css(".tile"))[..2]
      == ["Towing 1 own note 1 caution on her sisters", "Engine response 1 own note"]
    expect tab.attribute(css(".hidden-cautions a"), "href") == "/ships/{fleet.skua}"
  })
}

test "a note from before a refit is folded away as history, on its own ship alone" with test_tabs {
  play(() => {
    fleet = sample_fleet()
    tab = fleet.aino.open_tab("/ships/{fleet.tern}")
    expect tab.texts(css("#topic-engine header .badge")) == ["Refitted Aug 20, 2025"]
    expect not tab.screen().contains("70 seconds")
    tab.click(css("#topic-engine summary", text: "History: 1 note from before the refit"))
    expect tab.has_text(css("#topic-engine .past"), "History only, from before a refit")
    expect tab.has_text(css("#topic-engine .past"), "70 seconds")

    tab.visit("/ships/{fleet.gull}")
    expect tab.texts(css("#topic-engine .note-text"))
      == ["Caution: Slow to go astern. Keep five cables in convoy."]
    expect tab.count(css(".history")) == 0
  })
}

test "a ship with no notes and no sisters has a gap for each topic" with test_tabs {
  play(() => {
    ann = new_officer("ann")
    tab = ann.open_tab("/ships/{add_ship(ann, "Tern")}")
    expect tab.texts(css(".gap")) == List.filled(6, Text("Nothing has been noted."))
  })
}

test "a refitted ship with no sisters isn't said to have any" with test_tabs {
  play(() => {
    editor = signed_in("editor")
    tern = add_ship(editor, "Tern")
    _ = record_refit(editor, tern)
    tab = editor.open_tab("/ships/{tern}")
    expect tab.texts(css("#topic-towing .gap")) == ["Nothing has been noted since her refit."]
  })
}

test "a tile leads to its topic" with test_tabs {
  play(() => {
    ann = new_officer("ann")
    tab = ann.open_tab("/ships/{add_ship(ann, "Tern")}")
    tab.click(css(".tiles li:nth-child(4) a"))
    expect tab.address().ends_with("#topic-steering")
    expect tab.texts(css("#topic-steering h2")) == ["Steering"]
  })
}

// ## On paper
// test/printed_briefing.py checks the ink.

test "a printed briefing labels each borrowed note, and each note of the history that's unfolded"
    with test_tabs {
  play(() => {
    fleet = sample_fleet()
    tab = fleet.aino.open_tab("/ships/{fleet.tern}")
    tab.click(css("#topic-engine summary"))
    tab.resize(720, 1000)  // about a sheet of A4
    tab.set_printing(true)
    expect tab.texts(css("button")).is_empty()

    label = "Borrowed from her sister Bothnia Skua, IMO 9176955, and not observed on this ship"
    expect tab.texts(css(".note:not(.own) > p")) == [
      label,
      "Caution: In ballast, the bulb rides up on our stern fender.",
      label,
      "Sits well in the notch when loaded, up to 8 knots.",
      "History only, from before a refit",
      "Caution: Takes 70 seconds from full ahead to astern.",
    ]
    expect tab.texts(css(".note-label a")) == ["Bothnia Skua", "Bothnia Skua"]
    expect tab.texts(css(".history summary"))
      == List.filled(2, Text("History: 1 note from before the refit"))
    expect tab.texts(css(".own .note-text")).size == 3 and tab.texts(css(".gap")).size == 4

    // No label is squeezed out of sight, or runs off the sheet.
    for box in tab.bounding_boxes(css(".note-label")) {
      expect box.height >= 15.0
        and box.width >= 300.0
        and box.x >= 0.0
        and box.x + box.width <= 720.0
    }
  })
}
