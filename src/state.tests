// These tests break each rule on purpose. The mutations never do, so nothing else would notice if
// one were weakened or removed.
import time

const now = time.parse("2027-03-01T09:00:00Z") else never
const retired_key: EntryKey = ("tern", "retired")
const in_use_key: EntryKey = ("tern", "in use")

fn ship(imo: particulars.Imo, group_id: Text? = none) -> Ship {
  Ship { particulars: Particulars { name: "A ship", imo }, group_id }
}

fn note_by(author_id: Str, observed: Str = "2027-02-01") -> Private<Note> {
  day = time.Date.parse(observed) else never
  observation = Observation { topic: :towing, observed: day, text: "Tows well." }
  Private(author_id, Note { observation })
}

fn refit_on(finished: Str) -> Refit {
  day = time.Date.parse(finished) else never
  Refit { work: Work { finished: day, topics: [:engine], summary: "New engine" } }
}

fn retired_by(editor_id: Str, on: Str = "2027-03-01") -> Retirement {
  Retirement { editor_id, day: time.Date.parse(on) else never, reason: "Wrong ship." }
}

fn convoy_by(changed_by: Str, ship_id: Str = "eider", changed: Moment = now) -> Convoy {
  plan = Plan { name: "Southbound", order: [plans.Place { ship_id }] }
  Convoy { plan, changed_by, changed, revision: "1" }
}

// Tern has Ann's note, Skua has a refit, Gull is in a group, Eider is in Aino's convoy, and Auk has
// nothing.
fn sample_state() -> State {
  var sample = State {}
  sample.names.put("aino", "Aino A")
  sample.names.put("ann", "Ann B")
  sample.names.put("mikko", "Mikko")
  sample.names.put("other mikko", "Mikko")
  sample.groups.put("class", Group { design: Design { name: "Gull class" } })
  sample.ships.put("tern", ship("9074729"))
  sample.ships.put("skua", ship("9176187"))
  sample.ships.put("gull", ship("9000003", group_id: "class"))
  sample.ships.put("auk", ship("9000015"))
  sample.ships.put("eider", ship("9000039"))
  sample.convoys.put("south", convoy_by("aino"))
  sample.notes.put(("tern", "1"), note_by("ann"))
  sample.refits.put(("skua", "1"), refit_on("2026-06-01"))
  sample
}

// Whether the rules let this person make this edit. Anyone but "editor" is an officer. Only "leo"
// has an account, which can be disabled, and he has a retired note and one in use on Tern.
fn is_allowed(who: Str, make_edit: fn(edit State), is_leo_disabled: Bool = false) -> Bool {
  role = if who == "editor" { Role.editor } else { Role.officer }
  var before = sample_state(), tx = saved_state.fake_tx(who, now, role.rank())
  leo = members.add_account(edit tx, "leo@example.com", members.no_password(), database).id
  if is_leo_disabled {
    members.disable(edit tx, leo, members.allowed_by_app(), database)
  }

  if who == "leo" { saved_state.act_as(edit tx, leo) }
  for key in [retired_key, in_use_key] { before.notes.put(key, note_by(leo)) }
  before.retirements.put(retired_key, retired_by("aino", on: "2027-02-02"))

  var after = copy before
  make_edit(edit after)
  saved_state.run_rules(before, after, edit tx)
  tx.broken_rule is none
}

fn is_only_for_editors(make_edit: fn(edit State)) -> Bool {
  is_allowed("editor", make_edit) and not is_allowed("ann", make_edit)
}

test "only an editor sets someone else's name" {
  expect is_allowed("ann", db => db.names.put("ann", "Ann"))
  expect is_only_for_editors(db => db.names.put("bo", "Bo"))
}

test "only an editor invites, and never in another's name" {
  expect is_allowed("editor", db => db.inviters.put("bo", "editor"))
  expect not is_allowed(each("ann", "editor"), db => db.inviters.put("bo", "ann"))
}

test "nobody is given a name that someone else has" {
  expect not is_allowed(each("bo", "editor"), db => db.names.put("bo", each("Aino A", " AINO  a")))
  expect is_allowed("aino", db => db.names.put("aino", "AINO A"))
}

test "namesakes from an earlier release keep their names, and can change them" {
  expect is_allowed("mikko", db => db.names.put("mikko", each("Mikko", "Mikko K")))
  expect not is_allowed("mikko", db => db.names.put("mikko", "MIKKO"))
}

test "someone who has notes keeps a name" {
  expect is_allowed("editor", db => db.names.remove("aino"))
  expect not is_allowed(each("ann", "editor"), db => db.names.remove("ann"))
}

test "nobody writes a note in another's name" {
  expect is_allowed("ann", db => db.notes.put(("tern", "2"), note_by("ann")))
  expect not is_allowed(each("bo", "editor"), db => db.notes.put(("tern", "2"), note_by("ann")))
  expect not is_allowed("ann", db => db.notes.put(("tern", "1"), note_by("bo")))
}

test "only its author corrects or withdraws a note" {
  (who, corrected) = (each("ann", "bo", "editor"), note_by("ann", observed: "2027-01-01"))
  expect is_allowed(who, db => db.notes.put(("tern", "1"), corrected)) == (who == "ann")
  expect is_allowed(who, db => db.notes.put(("tern", "1"), note_by(who))) == (who == "ann")
  expect is_allowed(who, db => db.notes.remove(("tern", "1"))) == (who == "ann")
}

test "only an editor retires a note, and only while its author is disabled" {
  (who, is_leo_disabled, key) =
    (each("editor", "ann"), each(true, false), each(in_use_key, retired_key))
  expect is_allowed(who, db => db.retirements.put(key, retired_by(who)), is_leo_disabled)
    == (who == "editor" and is_leo_disabled)
  expect not is_allowed(
    who,
    db => db.retirements.put(("tern", "1"), retired_by(who)),
    is_leo_disabled: true,
  )
}

test "a note isn't retired in another's name, or as of another day" {
  forged = each(retired_by("aino"), retired_by("editor", on: each("2027-02-28", "2027-03-02")))
  expect not is_allowed(
    "editor",
    db => db.retirements.put(in_use_key, forged),
    is_leo_disabled: true,
  )
}

test "only an editor restores a note, whether or not its author is disabled" {
  (who, is_leo_disabled) = (each("editor", "ann", "leo"), each(true, false))
  expect is_allowed(who, db => db.retirements.remove(retired_key), is_leo_disabled)
    == (who == "editor")
}

fn correct_retired_note(edit db: State) {
  author_id = db.notes.get(retired_key)?.owner else never
  db.notes.put(retired_key, note_by(author_id, observed: "2027-01-01"))
}

fn withdraw_retired_note(edit db: State) {
  db.notes.remove(retired_key)
  db.retirements.remove(retired_key)
}

test "only its author corrects or withdraws a retired note, whose retirement goes with it" {
  who = each("editor", "ann", "leo")
  is_leo_disabled = who != "leo"
  expect is_allowed(who, correct_retired_note, is_leo_disabled) == (who == "leo")
  expect is_allowed(who, withdraw_retired_note, is_leo_disabled) == (who == "leo")
  expect not is_allowed(who, db => db.notes.remove(retired_key), is_leo_disabled)
}

test "only an editor changes sister groups" {
  renamed = Group { design: Design { name: "Tern class" } }
  expect is_only_for_editors(db => db.groups.put(each("class", "new"), renamed))
  expect is_only_for_editors(db => db.ships.put(each("auk", "new"), ship("9000027", "class")))
  expect is_only_for_editors(db => db.ships.put("gull", ship("9000003")))
}

test "no group is given another's name" {
  namesake = Group { design: Design { name: each("Gull class", "gull  class") } }
  expect not is_allowed("editor", db => db.groups.put("new", namesake))
  expect is_allowed("editor", db => db.groups.put("class", namesake))
}

test "only an editor changes refits" {
  expect is_only_for_editors(db => db.refits.put(("skua", each("1", "2")), refit_on("2026-07-01")))
  expect is_only_for_editors(db => db.refits.remove(("skua", "1")))
}

test "an officer adds a ship, but only an editor corrects or removes one" {
  expect is_allowed("ann", db => db.ships.put("new", ship("9000027")))
  expect is_only_for_editors(db => db.ships.put("auk", ship("9000027")))
  expect is_only_for_editors(db => db.ships.remove("auk"))
}

test "a ship in a sister group isn't removed" {
  expect not is_allowed("editor", db => db.ships.remove("gull"))
  expect not is_allowed("editor", db => {
    db.ships.remove("gull")
    db.groups.remove("class")
  })
}

test "a note stays on its ship" {
  expect not is_allowed("ann", db => {
    db.notes.remove(("tern", "1"))
    db.notes.put(("auk", each("1", "2")), note_by("ann"))
  })

  expect sample_state().notes.has_conflict(("auk", "1"), note_by("ann"))
  expect not sample_state().notes.has_conflict(("auk", "2"), note_by("ann"))
}

test "no two ships have the same IMO number" {
  expect sample_state().ships.has_conflict("new", ship("9074729"))
  expect not sample_state().ships.has_conflict("tern", ship("9074729"))
}

test "no note or refit is dated in the future" {
  (day, is_past) = each(("2027-03-01", true), ("2027-03-02", false), ("9999-12-31", false))
  expect is_allowed("ann", db => db.notes.put(("tern", "1"), note_by("ann", day))) == is_past
  expect is_allowed("editor", db => db.refits.put(("skua", "1"), refit_on(day))) == is_past
}

test "an officer adds only so much in a day" {
  day = time.date(now)
  expect is_allowed("ann", db => db.tallies.put("ann", Tally { day, count: 300 }))
  expect is_only_for_editors(db => db.tallies.put("ann", Tally { day, count: 301 }))
}

test "no note, refit or ship refers to something that's gone" {
  expect not is_allowed("ann", db => db.notes.put(("ghost", "2"), note_by("ann")))
  expect not is_allowed("editor", db => db.refits.put(("ghost", "2"), refit_on("2026-07-01")))
  expect not is_allowed("editor", db => db.ships.remove(each("tern", "skua")))
  expect not is_allowed("editor", db => db.ships.put("auk", ship("9000015", group_id: "ghost")))
  expect not is_allowed("editor", db => db.groups.remove("class"))
}

test "anyone makes, changes or ends a convoy, but not in another's name or as of another time" {
  (who, id) = (each("ann", "editor"), each("south", "new"))
  expect is_allowed(who, db => db.convoys.put(id, convoy_by(who, "auk")))
  expect is_allowed(who, db => db.convoys.remove("south"))
  expect not is_allowed(who, db => db.convoys.put(id, convoy_by("aino", "auk")))
  expect not is_allowed(who, db => db.convoys.put(id, convoy_by(who, changed: now - 1s)))
}

test "a change to a convoy changes no ship's briefing" {
  (table, ends_convoy) = (each("notes", "refits", "ships", "retirements"), each(true, false))
  expect ends_convoy != is_allowed("editor", db => {
    if ends_convoy { db.convoys.remove("south") }
    match table {
      "notes" => db.notes.put(("auk", "2"), note_by("editor"))
      "refits" => db.refits.remove(("skua", "1"))
      "ships" => db.ships.put("eider", ship("9000039", group_id: "class"))
      else => db.retirements.remove(retired_key)
    }
  })
}

test "a convoy's ships are in the register, and stay there" {
  expect not is_allowed(
    "ann",
    db => db.convoys.put(each("south", "new"), convoy_by("ann", "ghost")),
  )
  expect not is_allowed("editor", db => db.ships.remove("eider"))
}
