import test_tabs { css }
import server/scenarios { wait }
import ./main { play }
import ./sample_fleet { sample_fleet }
import ./scene_people { new_officer, signed_in }
import ./scene_records {
  add_ship, group_of, particulars_for, record_refit, section_of, sister_group, texts, write_note,
}

with scenarios

test "a ship borrows from her own group alone, for as long as both are in it" {
  play(() => {
    editor = signed_in("editor")
    (birds, [tern, skua]) = sister_group(editor, "Bird class", ["Tern", "Skua"]) else never
    (_, [pike]) = sister_group(editor, "Fish class", ["Pike"]) else never
    _ = write_note(editor, skua, "Skua tows well.")
    _ = write_note(editor, pike, "Pike tows well.")
    _ = write_note(editor, add_ship(editor, "Loner"), "Loner tows well.")
    borrowed = section_of(editor, tern).borrowed
    expect texts(borrowed) == ["Skua tows well."] and borrowed[0].ship_name == "Skua"

    editor.send(Server.groups.remove_ship(birds, each(copy tern, copy skua)))
    expect section_of(editor, tern).borrowed.is_empty()
  })
}

test "a refit of either ship ends the borrowing of that topic, and of no other" {
  play(() => {
    editor = signed_in("editor")
    (_, [tern, skua]) = sister_group(editor, "Bird class", ["Tern", "Skua"]) else never
    _ = write_note(editor, skua, "Tows well.")
    _ = write_note(editor, skua, "Slow astern.", topic: :engine)
    _ = record_refit(editor, each(copy tern, copy skua), on: each("2010-01-01", "2027-02-15"))
    expect section_of(editor, tern).borrowed.is_empty()
    expect texts(section_of(editor, tern, :engine).borrowed) == ["Slow astern."]
  })
}

test "an officer can't change sister groups in any way" {
  play(() => {
    (editor, ann) = (signed_in("editor"), new_officer("ann"))
    (birds, [tern]) = sister_group(editor, "Bird class", ["Tern"]) else never
    (group, renamed) = (group_of(ann, tern), Design { name: "Fish class" })
    replies = [
      ann.post_call(Server.groups.create(renamed)),
      ann.post_call(Server.groups.correct(birds, Edit.of(group.design, renamed))),
      ann.post_call(Server.groups.add_ship(birds, add_ship(ann, "Skua"))),
      ann.post_call(Server.groups.remove_ship(birds, tern)),
      ann.post_call(Server.groups.dissolve(Seen.of(group))),
    ]

    expect replies.all(reply => reply.contains("Only a fleet editor can change sister groups."))
    expect group_of(ann, tern) == group
  })
}

test "a screen that's out of date can't move a ship, or dissolve a group that has grown" {
  play(() => {
    editor = signed_in("editor")
    (birds, [tern]) = sister_group(editor, "Bird class", ["Tern"]) else never
    (fish, _) = sister_group(editor, "Fish class", [])
    expect editor.send(Server.groups.add_ship(fish, tern)) fails e
      and e.message == "Tern is already in Bird class. Take her out of that group first."
    expect editor.send(Server.groups.remove_ship(fish, tern)) fails e
      and e.message == "Tern has already left this group."

    as_it_was = group_of(editor, tern)
    editor.send(Server.groups.add_ship(birds, add_ship(editor, "Skua")))
    expect editor.send(Server.groups.dissolve(Seen.of(as_it_was))) fails e
      and e.code == "changed_elsewhere"
  })
}

test "dissolving a group ends its borrowing, and keeps its ships and their notes" {
  play(() => {
    editor = signed_in("editor")
    (birds, [tern, skua]) = sister_group(editor, "Bird class", ["Tern", "Skua"]) else never
    _ = write_note(editor, skua, "Tows well.")
    editor.send(Server.groups.dissolve(Seen.of(group_of(editor, tern))))
    expect section_of(editor, tern).borrowed.is_empty()
    expect texts(section_of(editor, skua).own) == ["Tows well."]
    expect editor.send(Server.groups.add_ship(birds, tern)) fails e and e.kind is :not_found
  })
}

test "two groups can't have the same name" {
  play(() => {
    editor = signed_in("editor")
    _ = sister_group(editor, "Bird class", [])
    (fish, _) = sister_group(editor, "Fish class", [])
    (was, taken) =
      (Design { name: "Fish class" }, Design { name: each(" BIRD class", "Bird  class") })
    expect editor.send(Server.groups.create(taken)) fails e and e.message.contains("has that name")
    expect editor.send(Server.groups.correct(fish, Edit.of(was, taken))) fails e
      and e.message.contains("has that name")
    _ = editor.send(Server.groups.correct(fish, Edit.of(was, Design { ..was, yard: "Turku" })))
  })
}

// ## Through the page

test "the editor makes a group, fills it from the ships that have none, and takes one out"
    with test_tabs {
  play(() => {
    fleet = sample_fleet()
    _ = add_ship(fleet.aino, "Kaarna")
    _ = write_note(fleet.aino, fleet.tanker, "Tows well.")
    tab = fleet.editor.open_tab("/groups")
    tab.click("New group")
    tab.type("Name of the design", "Arctic tankers")
    tab.click("Create the group")
    expect tab.is_visible("No ship is in this group yet.")

    for left in [2, 1] {
      tab.type("Add a ship that was built to this design", "a")
      wait(1s)
      expect tab.count(css("[role=option]")) == left
      tab.click(css("[role=option]:first-of-type"))
      tab.click("Add to the group")
    }

    expect tab.texts(css("tbody strong")) == ["Kaarna", "Kaisla"]
    expect tab.texts(css("tbody td:nth-child(2) .covered")) == ["1 borrowed", "1 own note"]
    tab.click("Take out Kaisla")
    tab.click("Take her out")
    expect tab.texts(css("tbody td:nth-child(2) .covered")) == ["No notes"]
  })
}

test "the list of ships to add still has a ship while any start of her entry is typed"
    with test_tabs {
  play(() => {
    editor = signed_in("editor")
    (birds, _) = sister_group(editor, "Bird class", [])
    _ = add_ship(editor, "Auk")
    (tab, entry) = (editor.open_tab("/groups/{birds}"), "Auk, IMO {particulars_for("Auk").imo}")
    for size in 1..=entry.size {
      tab.type("Add a ship that was built to this design", entry[..size])
      wait(1s)
      expect tab.texts(css("[role=option]")) == [copy entry]
    }
  })
}

test "a group's table has each ship's coverage, and offers an officer no changes" with test_tabs {
  play(() => {
    fleet = sample_fleet()
    tab = fleet.aino.open_tab("/groups")
    expect not tab.is_visible("New group")
    tab.click("Bothnia 6000")
    expect tab.texts(css("tbody strong")) == ["Bothnia Skua", "Bothnia Tern", "Nordic Gull"]
    expect tab.texts(css("tbody td:nth-child(4) .covered"))
      == ["1 own note", "None since refit", "1 borrowed"]
    expect tab.count(css("main > header button, tbody button, main form")) == 0
  })
}

test "the groups are listed by name with their ships, and can be searched" with test_tabs {
  play(() => {
    fleet = sample_fleet()
    _ = sister_group(fleet.editor, "Arctic tankers", ["Kaarna"])
    tab = fleet.aino.open_tab("/groups")
    expect tab.texts(css(".members")) == ["Kaarna", "Bothnia Skua, Bothnia Tern, Nordic Gull"]
    expect tab.texts(css(".card .badge")) == ["1 ship", "3 ships"]
    tab.type("Search groups", each("gull", "harlingen", "6000"))
    expect tab.texts(css(".card h2")) == ["Bothnia 6000"]
  })
}

test "a briefing lists her sisters and their refits, until their group is dissolved"
    with test_tabs {
  play(() => {
    fleet = sample_fleet()
    tab = fleet.editor.open_tab("/ships/{fleet.tern}")
    expect tab.texts(css(".sister a")) == ["Bothnia Skua", "Nordic Gull"]
    expect tab.texts(css(".sister .badge")) == ["Towing", "Behavior in ice"]

    tab.click("Bothnia 6000")
    tab.click("Edit the group")
    tab.type("Name of the design", "Bothnia 6500")
    tab.click("Save")
    expect tab.texts(css("h1")) == ["Bothnia 6500"]
    tab.click("Dissolve the group")
    tab.click("Dissolve")
    expect tab.is_visible("There are no sister groups yet. A fleet editor makes them.")
    tab.visit("/ships/{fleet.tern}")
    expect tab.is_visible("None is on record, so she borrows nothing.")
  })
}
