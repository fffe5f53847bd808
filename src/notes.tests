import test_tabs { css, open_blank_tab }
import server/scenarios { becomes_true, wait }
import ./main { play }
import ./sample_fleet { Fleet, sample_fleet }
import ./scene_pages { sign_in_by_form }
import ./scene_people { new_officer, signed_in }
import ./scene_records {
  add_ship, caution, day, make_convoy, observation, section_of, texts, write_note,
}

with scenarios

test "an officer corrects their own note, which says so only if it has changed" {
  play(() => {
    ann = new_officer("ann")
    tern = add_ship(ann, "Tern")
    (id, first) = (write_note(ann, tern, "Tows well."), observation("Tows well."))
    _ = ann.send(Server.notes.correct(tern, id, Edit.of(first, first)))
    expect section_of(ann, tern).own[0].corrected is none

    _ = ann.send(Server.notes.correct(tern, id, Edit.of(first, observation("Tows badly."))))
    expect texts(section_of(ann, tern).own) == ["Tows badly."]
    expect section_of(ann, tern).own[0].corrected is not none
  })
}

test "neither another officer nor the editor can correct or withdraw a note" {
  play(() => {
    ann = new_officer("ann")
    tern = add_ship(ann, "Tern")
    (id, first) = (write_note(ann, tern, "Tows well."), observation("Tows well."))
    for other in [new_officer("bo"), signed_in("editor")] {
      correcting = Server.notes.correct(tern, id, Edit.of(first, observation("Tows badly.")))
      expect other.send(correcting) fails e and e.message.contains("Only the officer who wrote")
      expect other.send(Server.notes.withdraw(tern, id, Seen.of(first))) fails e
        and e.kind is :forbidden
      expect not section_of(other, tern).own[0].is_mine
    }

    expect texts(section_of(ann, tern).own) == ["Tows well."]
  })
}

test "a note that has been corrected on another device isn't overwritten or withdrawn unseen" {
  play(() => {
    ann = new_officer("ann")
    tern = add_ship(ann, "Tern")
    (id, first) = (write_note(ann, tern, "Tows well."), observation("Tows well."))
    second = ann.send(Server.notes.correct(tern, id, Edit.of(first, observation("Tows badly."))))
    late = Server.notes.correct(tern, id, Edit.of(first, observation("Tows very well.")))
    expect ann.send(late) fails e and e.code == "changed_elsewhere"
    expect ann.send(Server.notes.withdraw(tern, id, Seen.of(first))) fails e
      and e.code == "changed_elsewhere"

    ann.send(Server.notes.withdraw(tern, id, Seen.of(second)))
    expect ann.send(late) fails e and e.message == "That note has been withdrawn."
    expect section_of(ann, tern).own.is_empty()
  })
}

test "a note is on a ship in the register, and from a day that has come" {
  play(() => {
    ann = new_officer("ann")
    tern = add_ship(ann, "Tern")
    expect write_note(ann, "ghost", "Boo.") fails e and e.kind is :not_found
    expect write_note(ann, tern, "Soon.", on: "2027-03-02") fails e
      and e.message == "That day hasn't come yet."

    id = write_note(ann, tern, "Now.", on: "2027-03-01")
    postponed =
      Edit.of(observation("Now.", on: "2027-03-01"), observation("Now.", on: "2027-03-02"))
    expect ann.send(Server.notes.correct(tern, id, postponed)) fails e
      and e.message == "That day hasn't come yet."
  })
}

test "the icebreaker that's suggested is the one in the officer's own latest note" {
  play(() => {
    (ann, bo) = (new_officer("ann"), new_officer("bo"))
    tern = add_ship(ann, "Tern")
    for icebreaker in ["Urho", "Sisu"] {
      _ = ann.send(Server.notes.write(tern, Observation {
        ..observation("Tows well."),
        icebreaker,
      }))
    }

    expect ann.send(Server.notes.my_icebreaker()) == "Sisu"
    expect bo.send(Server.notes.my_icebreaker()) == ""
  })
}

// ## Through the page

test "an officer's note takes the place of the borrowed ones, on a colleague's screen too"
    with test_tabs {
  play(() => {
    fleet = sample_fleet()
    (tab, other) =
      (fleet.aino.open_tab("/ships/{fleet.tern}"), fleet.mikko.open_tab("/ships/{fleet.tern}"))
    tab.click("Add a note on Towing")
    expect tab.value("Observed on") == "2027-03-01" and tab.value("Your icebreaker") == "Polaris"
    tab.type("What you saw", "Surges in the notch.")
    tab.click("This is a caution, which the next officer should read first")
    tab.click("Save the note")
    expect tab.texts(css("#topic-towing .byline")) == ["Mar 1, 2027 · Aino · Polaris"]
    expect becomes_true(15s, () => {
      other.texts(css("#topic-towing .note-text")) == ["Caution: Surges in the notch."]
    })

    expect other.count(css("#topic-towing .note button")) == 0
  })
}

test "a note needs a topic and a day that has come, and what was typed stays" with test_tabs {
  play(() => {
    ann = new_officer("ann")
    tern = add_ship(ann, "Tern")
    tab = ann.open_tab("/ships/{tern}")
    tab.click("Write a note")
    tab.type("What you saw", "Slow astern.")
    tab.click("Save the note")
    expect tab.is_focused("Topic") and section_of(ann, tern).own.is_empty()

    tab.type("Topic", "engine")
    tab.type("Observed on", "2027-03-02")
    tab.click("Save the note")
    expect tab.is_visible("That day hasn't come yet.")
    tab.type("Observed on", "0027-03-01")
    tab.click("Save the note")
    expect tab.is_visible("Enter the year in full.")
    tab.type("Observed on", "1927-03-01")
    tab.click("Save the note")
    expect tab.is_visible("Check the year. It has to be 1950 or later.")
    tab.type("Observed on", "2027-03-01")
    tab.click("Save the note")
    expect tab.texts(css("#topic-engine .note-text")) == ["Slow astern."]
  })
}

test "the form suggests Finland's date, wherever the device is" with test_tabs {
  play(() => {
    fleet = sample_fleet()
    wait(12h + 58m)  // to 21:58 UTC
    tab = open_blank_tab()
    tab.set_time_zone("America/New_York")
    tab.visit("/ships/{fleet.tanker}")
    sign_in_by_form(tab, "aino", "a-password")
    tab.click("Write a note")
    expect tab.value("Observed on") == "2027-03-01"
    tab.click("Cancel")

    wait(32m)
    tab.visit("/ships/{fleet.tern}")
    tab.click("Write a note")
    expect tab.value("Observed on") == "2027-03-02"
  })
}

test "the form warns that a note from before a refit will be history" with test_tabs {
  play(() => {
    fleet = sample_fleet()
    tab = fleet.aino.open_tab("/ships/{fleet.tern}")
    tab.click("Add a note on Deck fittings")
    tab.type("Observed on", "2025-08-21")
    expect tab.count(css("dialog .alert")) == 0
    tab.type("Observed on", "2025-08-20")
    expect tab.has_text(css("dialog .alert"), "finished on Aug 20, 2025")
    tab.type("Topic", "towing")
    expect tab.count(css("dialog .alert")) == 0
  })
}

test "an officer corrects their note from a sister's briefing, and then withdraws it"
    with test_tabs {
  play(() => {
    fleet = sample_fleet()
    tab = fleet.mikko.open_tab("/ships/{fleet.tern}")
    expect not tab.is_visible("Correct the note of Feb 11, 2026 on Towing")
    tab.click("Correct the note of Jan 19, 2027 on Towing")
    tab.type("What you saw", "Up to 6 knots.")
    tab.click("Save the correction")
    expect texts(section_of(fleet.aino, fleet.skua).own)[1] == "Up to 6 knots."
    expect tab.texts(css("#topic-towing .byline"))[1].ends_with("corrected Mar 1, 2027")

    tab.click("Withdraw the note of Jan 19, 2027 on Towing")
    tab.click(css("dialog button", text: "Withdraw"))
    expect tab.texts(css("#topic-towing .byline")) == ["Feb 11, 2026 · Aino · Polaris · Ridged ice"]
  })
}

test "an officer corrects a note out of history, and withdraws a caution from a convoy's briefing"
    with test_tabs {
  play(() => {
    fleet = sample_fleet()
    tab = fleet.aino.open_tab("/ships/{fleet.tern}")
    tab.click(css("#topic-deck summary"))
    tab.click("Correct the note of Feb 20, 2023 on Deck fittings")
    tab.type("Observed on", "2025-08-21")
    tab.click("Save the correction")
    expect tab.texts(css(".tile"))[2] == "Deck fittings 1 own note"
    expect tab.count(css("#topic-deck .history")) == 0
    expect section_of(fleet.aino, fleet.gull, :deck).borrowed.map(note => note.ship_name)
      == ["Bothnia Skua"]

    tab.visit("/convoys/{make_convoy(fleet.aino, [fleet.tern, fleet.skua]).id}")
    tab.click("Withdraw the note of Feb 11, 2026 on Towing")
    expect tab.has_text(css("dialog"), "the briefings of Bothnia Skua and her sisters")
    tab.click(css("dialog button", text: "Withdraw"))
    expect tab.texts(css("#topic-towing p")) == ["No cautions are in use on this topic."]
    expect section_of(fleet.aino, fleet.tern).borrowed.map(note => note.author) == ["Mikko"]
  })
}

test "a ship's one caution still shows as one after it's corrected" with test_tabs {
  play(() => {
    Fleet { aino, tanker, .. } = sample_fleet()
    first = caution("Sheers.", :steering)
    id = aino.send(Server.notes.write(tanker, first))
    _ = aino.send(Server.notes.correct(tanker, id, Edit.of(first, caution("Yaws.", :steering))))
    tab = aino.open_tab("/ships/{tanker}")
    expect tab.texts(css(".note-text")) == ["Caution: Yaws."]
    tab.visit("/notes")
    expect tab.texts(css(".note-text"))[0] == "Caution: Yaws."
    tab.visit("/?search=kaisla")
    expect tab.count(css("td .has-caution")) == 1
    expect tab.name_of(css("td .has-caution")) == "Steering: 1 own note, with a caution"
  })
}

test "Escape asks before it discards a correction" with test_tabs {
  play(() => {
    ann = new_officer("ann")
    _ = write_note(ann, add_ship(ann, "Tern"), "Tows well.")
    tab = ann.open_tab("/notes")
    tab.click("Correct the note of Feb 1, 2027 on Towing")
    tab.type("What you saw", "Tows well when loaded.")
    tab.press("escape")
    tab.click("Keep writing")
    tab.click("Save the correction")
    expect tab.texts(css(".note-text")) == ["Tows well when loaded."]
  })
}

test "Correct and Withdraw are side by side on a phone, wherever a note is shown" with test_tabs {
  play(() => {
    fleet = sample_fleet()
    convoy = make_convoy(fleet.aino, [fleet.skua])
    tab = fleet.aino.open_tab("/")
    addresses: List<Text> = ["/ships/{fleet.tern}", "/notes", "/convoys/{convoy.id}"]
    for address in addresses {
      tab.visit(address)
      for width in [320, 360, 390, 430] {
        tab.resize(width, 800)
        corrects = tab.bounding_boxes(css(".note button", text: "Correct"))
        withdraws = tab.bounding_boxes(css(".note button", text: "Withdraw"))
        expect corrects.size == withdraws.size > 0
        for at, left in corrects {
          right = withdraws[at]
          expect left.y == right.y and left.x + left.width <= right.x
          expect right.x + right.width <= F64(width)
        }
      }
    }
  })
}
