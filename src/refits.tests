import test_tabs { css }
import server/scenarios { becomes_true }
import ./main { play }
import ./sample_fleet { sample_fleet }
import ./scene_people { new_officer, signed_in }
import ./scene_records {
  add_ship, correction, day, record_refit, section_of, texts, work, write_note,
}

with scenarios

test "a note's standing goes by the day it was observed, even if it's written after the refit" {
  play(() => {
    editor = signed_in("editor")
    (tern, skua) = (add_ship(editor, "Tern"), add_ship(editor, "Skua"))
    _ = record_refit(editor, tern)
    for ship in [copy tern, copy skua] {
      _ = write_note(editor, ship, "Before.", on: "2026-02-01")
      _ = write_note(editor, ship, "After.", on: "2027-02-01")
    }

    towing = section_of(editor, tern)
    expect texts(towing.own) == ["After."] and texts(towing.history) == ["Before."]
    expect texts(section_of(editor, skua).own) == ["After.", "Before."]
  })
}

test "correcting or removing a refit brings notes back from history" {
  play(() => {
    editor = signed_in("editor")
    tern = add_ship(editor, "Tern")
    _ = write_note(editor, tern, "First.", on: "2024-02-01")
    _ = write_note(editor, tern, "Second.", on: "2026-02-01")
    id = record_refit(editor, tern)
    expect section_of(editor, tern).own.is_empty()

    earlier = work(on: "2025-06-01")
    _ = editor.send(Server.refits.correct(tern, id, correction(work(), earlier)))
    expect texts(section_of(editor, tern).own) == ["Second."]
    expect editor.send(Server.refits.remove(tern, id, Seen.of(work()))) fails e
      and e.code == "changed_elsewhere"

    editor.send(Server.refits.remove(tern, id, Seen.of(earlier)))
    expect texts(section_of(editor, tern).own) == ["Second.", "First."]
    expect editor.send(Server.refits.correct(tern, id, correction(earlier, work()))) fails e
      and e.message == "That refit has been removed."
  })
}

test "an officer can't record, correct or remove a refit" {
  play(() => {
    (editor, ann) = (signed_in("editor"), new_officer("ann"))
    tern = add_ship(ann, "Tern")
    id = record_refit(editor, tern)
    expect record_refit(ann, tern) fails e
      and e.message == "Only a fleet editor can record a refit."
    expect ann.send(Server.refits.correct(tern, id, correction(work(), work(:engine)))) fails e
      and e.kind is :forbidden
    expect ann.send(Server.refits.remove(tern, id, Seen.of(work()))) fails e
      and e.kind is :forbidden
  })
}

test "a refit is on a ship in the register, and is already finished" {
  play(() => {
    editor = signed_in("editor")
    tern = add_ship(editor, "Tern")
    expect record_refit(editor, "ghost") fails e and e.kind is :not_found
    expect record_refit(editor, tern, on: "2027-03-02") fails e
      and e.message == "That day hasn't come yet."

    postponed = correction(work(), work(on: "2027-03-02"))
    expect editor.send(Server.refits.correct(tern, record_refit(editor, tern), postponed)) fails e
      and e.message == "That day hasn't come yet."
  })
}

// ## Through the page

test "the editor is told what a refit will do, and an open briefing then stops borrowing"
    with test_tabs {
  play(() => {
    fleet = sample_fleet()
    (tab, bridge) =
      (fleet.editor.open_tab("/ships/{fleet.skua}"), fleet.aino.open_tab("/ships/{fleet.tern}"))
    tab.click("Record a refit")
    tab.type("What was done", "New bow.")
    tab.type("Last day of the work", "2026-07-01")
    tab.click("Record the refit")
    expect tab.is_visible("Choose the topics that the refit affects.")

    // One of her two notes on towing is older than that, and so is her one on the engine.
    tab.click(css("dialog label", text: "Towing"))
    tab.click(css("dialog label", text: "Engine response"))
    expect tab.texts(css("dialog .alert")) == [
      "2 notes of hers will become history. She will neither borrow nor lend notes on towing and engine response.",
    ]

    tab.click("Record the refit")
    expect tab.texts(css(".tile .count"))[..3] == ["1 own note", "None since refit", "1 own note"]
    expect tab.texts(css(".refit .badge")) == ["Towing", "Engine response"]
    expect becomes_true(15s, () => bridge.count(css(".borrowed")) == 0)
  })
}

test "refits are listed latest first, and only the editor is offered a way to change them"
    with test_tabs {
  play(() => {
    fleet = sample_fleet()
    _ = record_refit(fleet.editor, fleet.tern, :bridge, on: "2019-05-05")
    _ = record_refit(fleet.editor, fleet.tern, :bridge, on: "2026-05-05")
    tab = fleet.aino.open_tab("/ships/{fleet.tern}")
    expect tab.texts(css(".refit strong")) == ["May 5, 2026", "Aug 20, 2025", "May 5, 2019"]
    expect tab.count(css("#refits button")) == 0
  })
}

test "the editor takes a topic off a refit, and then removes the refit" with test_tabs {
  play(() => {
    fleet = sample_fleet()
    tab = fleet.editor.open_tab("/ships/{fleet.tern}")
    tab.click("Correct the refit of Aug 20, 2025")
    tab.click(css("dialog label", text: "Deck fittings"))
    tab.click("Save the correction")
    expect tab.texts(css(".tile .count"))[1..3] == ["1 own note", "1 own note"]

    tab.click("Remove the refit of Aug 20, 2025")
    tab.click(css("dialog button", text: "Remove"))
    expect tab.texts(css(".tile .count"))[1..3] == ["2 own notes", "1 own note"]
    expect tab.is_visible("None has been recorded.")
  })
}

test "the warning doesn't count notes that are history already" with test_tabs {
  play(() => {
    fleet = sample_fleet()
    tab = fleet.editor.open_tab("/ships/{fleet.tern}")
    tab.click("Record a refit")
    tab.type("Last day of the work", "2026-07-01")
    tab.click(css("dialog label", text: "Engine response"))
    expect tab.has_text(css("dialog .alert"), "1 note of hers will become history.")
  })
}
