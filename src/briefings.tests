import server/scenarios { TestClient, anonymous }
import ./account { joined }
import ./main { play }
import ./notes { write_note }
import ./ships { add_ship }

with scenarios

pub fn section_of(reader: TestClient, ship_id: Str, topic: Topic = :towing) -> Section {
  copy reader.send(Server.briefings.of_ship(ship_id)).sections[Int(topic)]
}

pub fn texts(notes: [borrowing.Note]) -> List<Text> { notes.map(note => note.observation.text) }

test "a briefing has every topic, and each has only that ship's notes on it" {
  play(() => {
    ann = joined("ann")
    (tern, skua) = (add_ship(ann, "Tern"), add_ship(ann, "Skua"))
    _ = write_note(ann, tern, "Tows well.")
    _ = write_note(ann, tern, "Slow astern.", topic: :engine)
    _ = write_note(ann, skua, "Sheers on the wire.")
    sections = ann.send(Server.briefings.of_ship(tern)).sections
    expect sections.map(it => texts(it.own).join(""))
      == ["Tows well.", "Slow astern.", "", "", "", ""]
    expect section_of(ann, skua, :engine).borrowed.is_empty()
  })
}

test "a visitor gets no briefing, and can't tell whether a ship is in the register" {
  play(() => {
    id = each(add_ship(joined("ann"), "Tern"), "no-such-ship")
    expect anonymous().send(Server.briefings.of_ship(id)) fails e and e.kind is :signed_out
  })
}
