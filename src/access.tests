import calls { Edit, Seen }
import server/access_test { Customer }
import server/scenarios { TestClient, anonymous }
import server/two_worlds
import ../share/entries { Work }
import ../share/particulars { IceClass, Kind, Particulars }
import ./convoys
import ./groups
import ./main { play }
import ./notes
import ./people
import ./refits
import ./scene_people { invited, new_officer, signed_in }
import ./scene_records {
  add_ship, change_convoy, correction, group_of, make_convoy, observation, particulars_for, plan_of,
  restore_note, retire_note, section_of, ship_of, sister_group, work, write_note,
}
import ./ships

// This fails if an officer can see or change what's another's, or use what's only for editors. It
// finds each export by itself, so whatever officers are meant to share has to be listed here.
test "each route keeps users apart" with scenarios {
  set_time_limit(5m)
  access_test.run(play, set_up_users, [
    :shared("/_calls/reset/*"),
    :shared("/_calls/register/*"),
    :shared("/_calls/ships/add"),
    :shared("/_calls/briefings/*"),
    :shared("/_calls/convoys/* /_calls/convoy_briefings/*"),
    :shared("/_calls/logbook/*"),
    :shared("/_calls/notes/write"),
    :shared("/_calls/retirements/my_rights"),
    :shared("/_calls/groups/list /_calls/groups/one"),
  ])
}

// The test above lets a `:shared` route send anything. This one plays a scene twice, changing only
// a secret, and fails if any route then sends an outsider something different.
test "only an editor can tell what someone's email address is" with scenarios {
  set_time_limit(5m)
  two_worlds.run(play, worlds => {
    (editor, bo) = (signed_in("editor"), new_officer("bo"))
    _ = worlds.secretly_either(
      owner: editor,
      outsiders: [bo, anonymous()],
      () => editor.post_call(Server.people.invite("Ann", "ann@example.com", :officer)),
      () => editor.post_call(Server.people.invite("Ann", "amy@example.com", :officer)),
    )
    tern = ship_of(bo, add_ship(bo, "Tern"))
    correct_and_withdraw_a_note(bo, tern.id, "Tern")
    change_and_end_a_convoy(bo, tern.id, "Tern")
    _ = bo.post_call(Server.ships.correct(tern.id, Edit.of(tern.particulars, tern.particulars)))
    _ = bo.post_call(Server.ships.remove(Seen.of(tern)))
  })
}

// What officers may use comes after `except`, so that a route that's added later is refused too.
const only_for_editors: List<Text> = [
  "/_calls/people/*",
  "/_calls/refits/*",
  "/_calls/retirements/* except /_calls/retirements/my_rights",
  "/_calls/groups/* except /_calls/groups/list /_calls/groups/one",
  "/_calls/ships/* except /_calls/ships/add",
]

// `:shared` lets visitors in too, so this keeps them to the ways of getting a password or a
// session.
const not_for_visitors: Text =
  "/_calls/* except /_calls/account/sign_in /_calls/reset/* /_calls/sign_out"

// This is called for each of two officers, on one server.
fn set_up_users(name: Str) -> Customer {
  (officer, signed_out, editor) =
    (new_officer(name), new_officer("old-{name}"), signed_in("editor"))
  expect signed_out.post("/_calls/sign_out", "").status() == 204
  (leaver, leaver_id) = invited("left-{name}", :editor)
  (author, author_id) = invited("gone-{name}")
  ship = add_ship(officer, name)
  add_and_correct_each_kind_of_ship(officer, editor, name)
  correct_and_withdraw_a_note(officer, ship, name)
  change_and_end_a_convoy(officer, ship, name)
  correct_and_remove_a_refit(editor, ship, name)
  change_a_group(editor, ship, name)
  correct_and_remove_a_ship(editor, name)
  retire_and_restore_a_note(editor, author, author_id, name)
  _ = write_note(leaver, ship, "{name} turns well.")
  Customer {
    people: [officer],
    staff: [copy editor],
    staff_only: only_for_editors,
    refused: [(signed_out, not_for_visitors), (anonymous(), not_for_visitors)],
    leavers: [(leaver, editor.new_call(Server.people.set_disabled(leaver_id, true)))],
  }
}

// The tests can't make up these calls, since each has to repeat what was saved.
fn correct_and_withdraw_a_note(author: TestClient, ship: Str, name: Str) {
  seen = observation("{name} tows well.")
  (kept, withdrawn) = (write_note(author, ship, seen.text), write_note(author, ship, seen.text))
  _ = author.send(Server.notes.correct(ship, kept, Edit.of(seen, seen)))
  author.send(Server.notes.withdraw(ship, withdrawn, Seen.of(seen)))
}

fn change_and_end_a_convoy(officer: TestClient, ship: Str, name: Str) {
  ships: List<Text> = [ship, add_ship(officer, "{name} VII")]
  _ = change_convoy(officer, make_convoy(officer, ships), plan_of(ships, "{name} southbound"))
  officer.send(Server.convoys.end(Seen.of(make_convoy(officer, ships))))
}

fn retire_and_restore_a_note(editor: TestClient, author: TestClient, author_id: Str, name: Str) {
  ship = add_ship(author, "{name} VI")
  for _ in 0..2 { _ = write_note(author, ship, "{name} sheers.") }
  editor.send(Server.people.set_disabled(author_id, true))
  for note in section_of(editor, ship).own { retire_note(editor, note) }
  restore_note(editor, section_of(editor, ship).history[0])
}

fn correct_and_remove_a_refit(editor: TestClient, ship: Str, name: Str) {
  seen = Work { ..work(), summary: "{name} was refitted." }
  recording = Server.refits.record(ship, seen)
  (kept, removed) = (editor.send(recording), editor.send(recording))
  _ = editor.send(Server.refits.correct(ship, kept, correction(seen, seen)))
  editor.send(Server.refits.remove(ship, removed, Seen.of(seen)))
}

fn change_a_group(editor: TestClient, ship: Str, name: Str) {
  (id, [sister]) = sister_group(editor, "{name} class", ["{name} II"]) else never
  editor.send(Server.groups.add_ship(id, ship))
  editor.send(Server.groups.remove_ship(id, sister))
  design = group_of(editor, ship).design
  _ = editor.send(Server.groups.correct(id, Edit.of(design, design)))
  (_, [last]) = sister_group(editor, "old {name} class", ["{name} III"]) else never
  editor.send(Server.groups.dissolve(Seen.of(group_of(editor, last))))
}

fn correct_and_remove_a_ship(editor: TestClient, name: Str) {
  seen = ship_of(editor, add_ship(editor, "{name} IV"))
  _ = editor.send(Server.ships.correct(seen.id, Edit.of(seen.particulars, seen.particulars)))
  editor.send(Server.ships.remove(Seen.of(ship_of(editor, add_ship(editor, "{name} V")))))
}

// Nor can they make up a ship's IMO number together with the rest of her particulars.
fn add_and_correct_each_kind_of_ship(officer: TestClient, editor: TestClient, name: Str) {
  for at, kind in Kind.all {
    ship = Particulars {
      ..particulars_for("{name} {kind.name}"),
      kind,
      ice_class: IceClass.all[at % IceClass.all.size],
      built: 2009,
      length: 110.8,
      beam: 14.0,
    }

    _ = editor.send(Server.ships.correct(officer.send(Server.ships.add(ship)), Edit.of(ship, ship)))
  }
}
