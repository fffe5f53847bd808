import server/scenarios { TestClient }
import ./account { joined, signed_in }
import ./briefings { section_of, texts }
import ./main { play }
import ./notes { write_note }
import ./refits { record_refit }
import ./ships

with scenarios

// Adds these ships to the register, in a new group. Returns its id, and then theirs.
pub fn sister_group(editor: TestClient, name: Str, ship_names: [Str]) -> (Text, List<Text>) {
  id = editor.send(Server.groups.create(Design { name }))
  ship_ids = ship_names.map(ship_name => ships.add_ship(editor, ship_name))
  for ship_id in ship_ids { editor.send(Server.groups.add_ship(id, ship_id)) }
  (id, ship_ids)
}

pub fn group_of(reader: TestClient, ship_id: Str) -> Group {
  copy (reader.send(Server.briefings.of_ship(ship_id)).group else panic("she has no group"))
}

test "a ship borrows from her own group alone, for as long as both are in it" {
  play(() => {
    editor = signed_in("editor")
    (birds, [tern, skua]) = sister_group(editor, "Bird class", ["Tern", "Skua"]) else never
    (_, [pike]) = sister_group(editor, "Fish class", ["Pike"]) else never
    _ = write_note(editor, skua, "Skua tows well.")
    _ = write_note(editor, pike, "Pike tows well.")
    _ = write_note(editor, ships.add_ship(editor, "Loner"), "Loner tows well.")
    borrowed = section_of(editor, tern).borrowed
    expect texts(borrowed) == ["Skua tows well."] and borrowed[0].ship_name == "Skua"

    editor.send(Server.groups.remove_ship(birds, each(copy tern, copy skua)))
    expect section_of(editor, tern).borrowed.is_empty()
  })
}

test "a refit of either ship ends the borrowing of that topic, and of no other" {
  play(() => {
    editor = signed_in("editor")
    (_, [tern, skua]) = sister_group(editor, "Bird class", ["Tern", "Skua"]) else never
    _ = write_note(editor, skua, "Tows well.")
    _ = write_note(editor, skua, "Slow astern.", topic: :engine)
    _ = record_refit(editor, each(copy tern, copy skua), on: each("2010-01-01", "2027-02-15"))
    expect section_of(editor, tern).borrowed.is_empty()
    expect texts(section_of(editor, tern, :engine).borrowed) == ["Slow astern."]
  })
}

test "an officer can't change sister groups in any way" {
  play(() => {
    (editor, ann) = (signed_in("editor"), joined("ann"))
    (birds, [tern]) = sister_group(editor, "Bird class", ["Tern"]) else never
    (group, renamed) = (group_of(ann, tern), Design { name: "Fish class" })
    replies = [
      ann.post_call(Server.groups.create(renamed)),
      ann.post_call(Server.groups.correct(birds, Edit.of(group.design, renamed))),
      ann.post_call(Server.groups.add_ship(birds, ships.add_ship(ann, "Skua"))),
      ann.post_call(Server.groups.remove_ship(birds, tern)),
      ann.post_call(Server.groups.dissolve(Seen.of(group))),
    ]

    expect replies.all(reply => reply.contains("Only a fleet editor can change sister groups."))
    expect group_of(ann, tern) == group
  })
}

test "a screen that's out of date can't move a ship, or dissolve a group that has grown" {
  play(() => {
    editor = signed_in("editor")
    (birds, [tern]) = sister_group(editor, "Bird class", ["Tern"]) else never
    (fish, _) = sister_group(editor, "Fish class", [])
    expect editor.send(Server.groups.add_ship(fish, tern)) fails e
      and e.message == "Tern is already in Bird class. Take her out of that group first."
    expect editor.send(Server.groups.remove_ship(fish, tern)) fails e
      and e.message == "Tern has already left this group."

    as_it_was = group_of(editor, tern)
    editor.send(Server.groups.add_ship(birds, ships.add_ship(editor, "Skua")))
    expect editor.send(Server.groups.dissolve(Seen.of(as_it_was))) fails e
      and e.code == "changed_elsewhere"
  })
}

test "dissolving a group ends its borrowing, and keeps its ships and their notes" {
  play(() => {
    editor = signed_in("editor")
    (birds, [tern, skua]) = sister_group(editor, "Bird class", ["Tern", "Skua"]) else never
    _ = write_note(editor, skua, "Tows well.")
    editor.send(Server.groups.dissolve(Seen.of(group_of(editor, tern))))
    expect section_of(editor, tern).borrowed.is_empty()
    expect texts(section_of(editor, skua).own) == ["Tows well."]
    expect editor.send(Server.groups.add_ship(birds, tern)) fails e and e.kind is :not_found
  })
}

test "two groups can't have the same name" {
  play(() => {
    editor = signed_in("editor")
    _ = sister_group(editor, "Bird class", [])
    (fish, _) = sister_group(editor, "Fish class", [])
    (was, taken) = (Design { name: "Fish class" }, Design { name: " BIRD class" })
    expect editor.send(Server.groups.create(taken)) fails e and e.message.contains("has that name")
    expect editor.send(Server.groups.correct(fish, Edit.of(was, taken))) fails e
      and e.message.contains("has that name")
    _ = editor.send(Server.groups.correct(fish, Edit.of(was, Design { ..was, yard: "Turku" })))
  })
}
