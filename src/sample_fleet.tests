// A small made-up fleet, for the page's tests and for screenshots. Bothnia Tern has a topic of each
// kind: her own notes, borrowed notes, a refit with and without a note since, and nothing at all.
import calls { Edit }
import server/scenarios { TestClient }
import ../share/entries { Design, Observation, Work }
import ../share/particulars { Particulars }
import ../share/topics { Topic }
import ./convoys { Convoy }
import ./groups
import ./notes
import ./people
import ./refits
import ./scene_people { id_of, new_officer, signed_in }
import ./scene_records { day, make_convoy, particulars_for, ship_of }
import ./ships

pub data Fleet {
  editor: TestClient,
  aino: TestClient,
  mikko: TestClient,
  group: Text,
  tern: Text,
  skua: Text,
  gull: Text,
  tanker: Text,
}

pub fn sample_fleet() -> Fleet {
  editor = signed_in("editor")
  design = Design {
    name: "Bothnia 6000",
    yard: "Harlingen, 2008 to 2011",
    description: "Single screw with a controllable pitch, and a bulbous bow.",
  }

  group = editor.send(Server.groups.create(design))
  fleet = Fleet {
    aino: new_officer("Aino"),
    mikko: new_officer("Mikko"),
    tern: add_sister(editor, group, "Bothnia Tern", "PBTN"),
    skua: add_sister(editor, group, "Bothnia Skua", "PBSK"),
    gull: add_sister(editor, group, "Nordic Gull", "V2GL"),
    tanker: editor.send(Server.ships.add(Particulars {
      ..particulars_for("Kaisla"),
      kind: :tanker,
    })),
    editor,
    group,
  }

  add_notes(fleet)
  add_refit(
    fleet,
    fleet.tern,
    "2025-08-20",
    [:engine, :deck],
    "New pitch control and bow bollards.",
  )
  add_refit(fleet, fleet.gull, "2026-09-12", [:towing, :ice], "Bulb removed, ice knife fitted.")
  fleet
}

fn add_sister(editor: TestClient, group: Str, name: Str, call_sign: Str) -> Text {
  id = editor.send(Server.ships.add(Particulars {
    ..particulars_for(name),
    call_sign,
    ice_class: :ia,
    flag: "Netherlands",
    built: 2009,
    length: 110.8,
    beam: 14.0,
  }))

  editor.send(Server.groups.add_ship(group, id))
  id
}

fn add_refit(fleet: Fleet, ship: Str, finished: Str, topics: List<Topic>, summary: Str) {
  _ = fleet.editor.send(Server.refits.record(ship, Work {
    finished: day(finished),
    topics,
    summary,
  }))
}

fn add_notes(fleet: Fleet) {
  Fleet { aino, mikko, tern, skua, gull, .. } = fleet
  note(aino, skua, :towing, "2026-02-11", "!In ballast, the bulb rides up on our stern fender.")
  note(mikko, skua, :towing, "2027-01-19", "Sits well in the notch when loaded, up to 8 knots.")
  note(mikko, gull, :towing, "2027-02-03", "Fits the notch at any draft with her new bow.")
  note(aino, tern, :engine, "2024-03-02", "!Takes 70 seconds from full ahead to astern.")
  note(mikko, tern, :engine, "2026-01-27", "Goes astern within 25 seconds. Three cables is enough.")
  note(aino, skua, :engine, "2025-02-14", "!Slow to go astern. Keep five cables in convoy.")
  note(aino, tern, :deck, "2023-02-20", "The bow bollards are too light for our wire.")
  note(aino, skua, :deck, "2026-02-11", "Both anchors have to be lifted on deck before a tow.")
  note(aino, tern, :steering, "2027-02-08", "Follows a channel well, but needs room in a bend.")
  note(mikko, tern, :steering, "2026-03-15", "!Sheers to port when she meets the channel's edge.")
  note(mikko, gull, :ice, "2027-02-03", "Makes 6 knots by herself in 40 cm of level ice.")
}

// A text that begins with ! is a caution.
fn note(author: TestClient, ship: Str, topic: Topic, observed: Str, text: Str) {
  _ = author.send(Server.notes.write(ship, Observation {
    topic,
    observed: day(observed),
    text: text.strip_prefix("!") else text,
    is_caution: text.starts_with("!"),
    icebreaker: "Polaris",
    conditions: if topic is :towing { "Ridged ice" } else { "" },
  }))
}

// ## What scenes go on to do with it

pub fn set_mikko_disabled(fleet: Fleet, is_disabled: Bool) {
  fleet.editor.send(Server.people.set_disabled(id_of(fleet.editor, "mikko"), is_disabled))
}

// Aino's convoy of the whole sample fleet.
pub fn kemi_southbound(fleet: Fleet) -> Convoy {
  make_convoy(fleet.aino, [fleet.tern, fleet.skua, fleet.gull, fleet.tanker])
}

pub fn give_gull_former_names(fleet: Fleet) {
  was = ship_of(fleet.editor, fleet.gull).particulars
  now = Particulars { ..was, former_names: "Bothnia Star, Polar Wind" }
  _ = fleet.editor.send(Server.ships.correct(fleet.gull, Edit.of(was, now)))
}

// Once she has those, each of these lists her alone, and says whether Enter takes her.
pub const searches_for_gull: List<(Text, Bool)> = [
  ("Bothnia Star", true),
  ("Polar Wind", true),
  ("Gull V2GL", true),
  ("wind polar v2gl", true),
  ("Bothnia Gull", false),
  ("Polar Star", false),
  ("Polar Gull V2GL", false),
  ("Bothnia Star, Polar Wind", false),
  ("Gull 6000", false),
]
