// Makes and reads records for a scene, by the calls that the page would send.
import calls { Edit, Seen }
import time
import server/scenarios { TestClient }
import ../share/entries { Day, Design, Observation, Reason, Work }
import ../share/particulars { Imo, Particulars }
import ../share/plans { Place, Plan }
import ../share/ticks { Correction }
import ../share/topics { Topic }
import ./borrowing { Note, Section }
import ./briefings
import ./convoy_briefings { ConvoyBriefing }
import ./convoys { Convoy }
import ./groups { Group }
import ./notes
import ./refits
import ./retirements
import ./ships { Ship }

// ## Ships and groups

// Makes up a valid IMO number from a name, so that a scene needs only the name.
pub fn particulars_for(name: Str) -> Particulars {
  var serial = 0
  for byte in name.bytes { serial = (serial * 31 + byte) % 100_000 }
  imo = "0123456789".chars.list().filter_map(last => Imo.of("9{serial.zero_pad(5)}{last}"))[0]
  Particulars { name, imo }
}

// Returns her id.
pub fn add_ship(member: TestClient, name: Str) -> Text {
  member.send(Server.ships.add(particulars_for(name)))
}

pub fn ship_of(reader: TestClient, id: Str) -> Ship {
  copy reader.send(Server.briefings.of_ship(id)).ship
}

// Adds these ships to the register, in a new group. Returns its id, and then theirs.
pub fn sister_group(editor: TestClient, name: Str, ship_names: [Str]) -> (Text, List<Text>) {
  id = editor.send(Server.groups.create(Design { name }))
  ship_ids = ship_names.map(ship_name => add_ship(editor, ship_name))
  for ship_id in ship_ids { editor.send(Server.groups.add_ship(id, ship_id)) }
  (id, ship_ids)
}

pub fn group_of(reader: TestClient, ship_id: Str) -> Group {
  copy (reader.send(Server.briefings.of_ship(ship_id)).group else panic("she has no group"))
}

// ## Notes

pub fn day(text: Str) -> Day { time.Date.parse(text) else panic("that isn't a date") }

pub fn observation(text: Str, topic: Topic = :towing, on: Str = "2027-02-01") -> Observation {
  Observation { topic, observed: day(on), text }
}

pub fn caution(text: Str, topic: Topic = :towing, on: Str = "2027-02-01") -> Observation {
  Observation { ..observation(text, topic, on), is_caution: true }
}

// Returns the note's id.
pub fn write_note(
  author: TestClient,
  ship_id: Str,
  text: Str,
  topic: Topic = :towing,
  on: Str = "2027-02-01",
) -> Text {
  author.send(Server.notes.write(ship_id, observation(text, topic, on)))
}

pub const another_ship = "That was another ship."

pub fn retire_note(editor: TestClient, note: Note, reason: Reason = another_ship) {
  editor.send(Server.retirements.retire(note.ship_id, note.id, Seen.of(note.observation), reason))
}

pub fn restore_note(editor: TestClient, note: Note) {
  retirement = note.retirement else panic("that note isn't retired")
  editor.send(Server.retirements.restore(note.ship_id, note.id, Seen.of(retirement)))
}

pub fn section_of(reader: TestClient, ship_id: Str, topic: Topic = :towing) -> Section {
  copy reader.send(Server.briefings.of_ship(ship_id)).sections[Int(topic)]
}

pub fn texts(notes: [Note]) -> List<Text> { notes.map(note => note.observation.text) }

// ## Refits

pub fn work(topic: Topic = :towing, on: Str = "2026-06-01") -> Work {
  Work { finished: day(on), topics: [topic], summary: "Yard work" }
}

pub fn correction(was: Work, now: Work) -> Edit<Correction> {
  Edit.of(Correction.from(was), Correction.from(now))
}

// Returns the refit's id.
pub fn record_refit(
  editor: TestClient,
  ship_id: Str,
  topic: Topic = :towing,
  on: Str = "2026-06-01",
) -> Text {
  editor.send(Server.refits.record(ship_id, work(topic, on)))
}

// ## Convoys

pub fn plan_of(ship_ids: [Text], name: Str = "Kemi southbound") -> Plan {
  Plan { name, order: ship_ids.map(ship_id => Place { ship_id }) }
}

pub fn make_convoy(maker: TestClient, ship_ids: [Text], name: Str = "Kemi southbound") -> Convoy {
  plan = plan_of(ship_ids, name)
  Convoy { id: maker.send(Server.convoys.make(plan)), plan }
}

pub fn change_convoy(changer: TestClient, was: Convoy, plan: Plan) -> Convoy {
  Convoy { id: was.id, plan: changer.send(Server.convoys.change(was.id, Edit.of(was.plan, plan))) }
}

pub fn listed(reader: TestClient) -> List<Text> {
  all = reader.send(Server.convoys.list())
  all.map(it => "{it.name}: {it.ship_names.join(", ")} ({it.changed_by})")
}

pub fn briefing_of(reader: TestClient, convoy: Convoy) -> ConvoyBriefing {
  reader.send(Server.convoy_briefings.of_convoy(convoy.id)) else panic("it has ended")
}
