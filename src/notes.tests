import time
import server/scenarios { TestClient }
import ../share/entries { Day }
import ../share/topics { Topic }
import ./account { joined, signed_in }
import ./briefings { section_of, texts }
import ./main { play }
import ./ships { add_ship }

with scenarios

pub fn day(text: Str) -> Day { time.Date.parse(text) else panic("that isn't a date") }

pub fn observation(text: Str, topic: Topic = :towing, on: Str = "2027-02-01") -> Observation {
  Observation { topic, observed: day(on), text }
}

// Returns the note's id.
pub fn write_note(
  author: TestClient,
  ship_id: Str,
  text: Str,
  topic: Topic = :towing,
  on: Str = "2027-02-01",
) -> Text {
  author.send(Server.notes.write(ship_id, observation(text, topic, on)))
}

test "an officer corrects their own note, which says so only if it has changed" {
  play(() => {
    ann = joined("ann")
    tern = add_ship(ann, "Tern")
    (id, first) = (write_note(ann, tern, "Tows well."), observation("Tows well."))
    _ = ann.send(Server.notes.correct(tern, id, Edit.of(first, first)))
    expect section_of(ann, tern).own[0].corrected is none

    _ = ann.send(Server.notes.correct(tern, id, Edit.of(first, observation("Tows badly."))))
    expect texts(section_of(ann, tern).own) == ["Tows badly."]
    expect section_of(ann, tern).own[0].corrected is not none
  })
}

test "neither another officer nor the editor can correct or withdraw a note" {
  play(() => {
    ann = joined("ann")
    tern = add_ship(ann, "Tern")
    (id, first) = (write_note(ann, tern, "Tows well."), observation("Tows well."))
    for other in [joined("bo"), signed_in("editor")] {
      correcting = Server.notes.correct(tern, id, Edit.of(first, observation("Tows badly.")))
      expect other.send(correcting) fails e and e.message.contains("Only the officer who wrote")
      expect other.send(Server.notes.withdraw(tern, id, Seen.of(first))) fails e
        and e.kind is :forbidden
      expect not section_of(other, tern).own[0].is_mine
    }

    expect texts(section_of(ann, tern).own) == ["Tows well."]
  })
}

test "a note that has been corrected on another device isn't overwritten or withdrawn unseen" {
  play(() => {
    ann = joined("ann")
    tern = add_ship(ann, "Tern")
    (id, first) = (write_note(ann, tern, "Tows well."), observation("Tows well."))
    second = ann.send(Server.notes.correct(tern, id, Edit.of(first, observation("Tows badly."))))
    late = Server.notes.correct(tern, id, Edit.of(first, observation("Tows very well.")))
    expect ann.send(late) fails e and e.code == "changed_elsewhere"
    expect ann.send(Server.notes.withdraw(tern, id, Seen.of(first))) fails e
      and e.code == "changed_elsewhere"

    ann.send(Server.notes.withdraw(tern, id, Seen.of(second)))
    expect ann.send(late) fails e and e.message == "That note has been withdrawn."
    expect section_of(ann, tern).own.is_empty()
  })
}

test "a note is on a ship in the register, and from a day that has come" {
  play(() => {
    ann = joined("ann")
    tern = add_ship(ann, "Tern")
    expect write_note(ann, "ghost", "Boo.") fails e and e.kind is :not_found
    expect write_note(ann, tern, "Soon.", on: "2027-03-02") fails e
      and e.message == "That day hasn't come yet."

    id = write_note(ann, tern, "Now.", on: "2027-03-01")
    postponed =
      Edit.of(observation("Now.", on: "2027-03-01"), observation("Now.", on: "2027-03-02"))
    expect ann.send(Server.notes.correct(tern, id, postponed)) fails e
      and e.message == "That day hasn't come yet."
  })
}
