import server/scenarios { TestClient }
import ../share/topics { Topic }
import ./account { joined, signed_in }
import ./briefings { section_of, texts }
import ./main { play }
import ./notes { day, write_note }
import ./ships { add_ship }

with scenarios

pub fn work(topic: Topic = :towing, on: Str = "2026-06-01") -> Work {
  Work { finished: day(on), topics: [topic], summary: "Yard work" }
}

// Returns the refit's id.
pub fn record_refit(
  editor: TestClient,
  ship_id: Str,
  topic: Topic = :towing,
  on: Str = "2026-06-01",
) -> Text {
  editor.send(Server.refits.record(ship_id, work(topic, on)))
}

test "a note's standing goes by the day it was observed, even if it's written after the refit" {
  play(() => {
    editor = signed_in("editor")
    (tern, skua) = (add_ship(editor, "Tern"), add_ship(editor, "Skua"))
    _ = record_refit(editor, tern)
    for ship in [copy tern, copy skua] {
      _ = write_note(editor, ship, "Before.", on: "2026-02-01")
      _ = write_note(editor, ship, "After.", on: "2027-02-01")
    }

    towing = section_of(editor, tern)
    expect texts(towing.own) == ["After."] and texts(towing.history) == ["Before."]
    expect texts(section_of(editor, skua).own) == ["After.", "Before."]
  })
}

test "correcting or removing a refit brings notes back from history" {
  play(() => {
    editor = signed_in("editor")
    tern = add_ship(editor, "Tern")
    _ = write_note(editor, tern, "First.", on: "2024-02-01")
    _ = write_note(editor, tern, "Second.", on: "2026-02-01")
    id = record_refit(editor, tern)
    expect section_of(editor, tern).own.is_empty()

    earlier = editor.send(Server.refits.correct(tern, id, Edit.of(work(), work(on: "2025-06-01"))))
    expect texts(section_of(editor, tern).own) == ["Second."]
    expect editor.send(Server.refits.remove(tern, id, Seen.of(work()))) fails e
      and e.code == "changed_elsewhere"

    editor.send(Server.refits.remove(tern, id, Seen.of(earlier)))
    expect texts(section_of(editor, tern).own) == ["Second.", "First."]
    expect editor.send(Server.refits.correct(tern, id, Edit.of(earlier, work()))) fails e
      and e.message == "That refit has been removed."
  })
}

test "an officer can't record, correct or remove a refit" {
  play(() => {
    (editor, ann) = (signed_in("editor"), joined("ann"))
    tern = add_ship(ann, "Tern")
    id = record_refit(editor, tern)
    expect record_refit(ann, tern) fails e
      and e.message == "Only a fleet editor can record a refit."
    expect ann.send(Server.refits.correct(tern, id, Edit.of(work(), work(:engine)))) fails e
      and e.kind is :forbidden
    expect ann.send(Server.refits.remove(tern, id, Seen.of(work()))) fails e
      and e.kind is :forbidden
  })
}

test "a refit is on a ship in the register, and is already finished" {
  play(() => {
    editor = signed_in("editor")
    tern = add_ship(editor, "Tern")
    expect record_refit(editor, "ghost") fails e and e.kind is :not_found
    expect record_refit(editor, tern, on: "2027-03-02") fails e
      and e.message == "That day hasn't come yet."

    postponed = Edit.of(work(), work(on: "2027-03-02"))
    expect editor.send(Server.refits.correct(tern, record_refit(editor, tern), postponed)) fails e
      and e.message == "That day hasn't come yet."
  })
}
