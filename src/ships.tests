import test_tabs { css }
import server/scenarios { anonymous }
import ./main { play }
import ./sample_fleet { sample_fleet }
import ./scene_people { new_officer, signed_in }
import ./scene_records {
  add_ship, particulars_for, record_refit, ship_of, sister_group, write_note,
}

with scenarios

test "an officer adds a ship, once its IMO number is right and not taken" with test_tabs {
  play(() => {
    ann = new_officer("ann")
    _ = ann.send(Server.ships.add(Particulars { name: "Baltic Tern", imo: "9074729" }))
    tab = ann.open_tab("/")
    tab.click("Add a ship")
    tab.type("Name", "Baltic Skua")
    tab.type("IMO number", "9074728")
    tab.click("Add to the register")
    expect tab.is_visible("That isn't a valid IMO number. Check its seven digits.")

    tab.type("IMO number", "9074729")
    tab.click("Add to the register")
    expect tab.is_visible("IMO 9074729 is already in the register, as Baltic Tern.")

    tab.type("IMO number", "9176187")
    tab.click("Add to the register")
    expect tab.texts(css("h1")) == ["Baltic Skua"]
    tab.click("Ships")
    expect tab.texts(css("tbody strong")) == ["Baltic Skua", "Baltic Tern"]
  })
}

test "a visitor can't add a ship" {
  play(() => {
    expect add_ship(anonymous(), "Baltic Tern") fails e and e.kind is :signed_out
  })
}

test "a renamed ship keeps her notes and her group, and lends under her new name" with test_tabs {
  play(() => {
    fleet = sample_fleet()
    tab = fleet.editor.open_tab("/ships/{fleet.skua}")
    tab.click("Correct her particulars")
    tab.type("Name", "Sea Falcon")
    tab.type("Former names", "Bothnia Skua")
    tab.type("Beam (m)", "14.2")
    tab.type("Ice class", "")
    tab.click("Save")
    expect tab.has_text(css("hgroup"), "PBSK · ex Bothnia Skua")
    expect tab.texts(css(".facts dd")) == ["Not known", "2009", "110.8 m", "14.2 m", "Netherlands"]

    tab.visit("/ships/{fleet.tern}")
    expect tab.texts(css(".note-label a")) == ["Sea Falcon", "Sea Falcon"]
  })
}

test "a correction can't give a ship another's IMO number" {
  play(() => {
    editor = signed_in("editor")
    (tern, _) = (add_ship(editor, "Tern"), add_ship(editor, "Skua"))
    change = Edit.of(particulars_for("Tern"), particulars_for("Skua"))
    expect editor.send(Server.ships.correct(tern, change)) fails e
      and e.message.ends_with("as Skua.")
  })
}

test "an officer can't correct or remove a ship, even one that they added" with test_tabs {
  play(() => {
    ann = new_officer("ann")
    tern = ship_of(ann, add_ship(ann, "Tern"))
    change = Edit.of(tern.particulars, particulars_for("Skua"))
    expect ann.send(Server.ships.correct(tern.id, change)) fails e and e.kind is :forbidden
    expect ann.send(Server.ships.remove(Seen.of(tern))) fails e and e.kind is :forbidden
    expect ann.open_tab("/ships/{tern.id}").count(css("aside button")) == 0
  })
}

test "the editor removes a ship only if she has no notes, refits or group" with test_tabs {
  play(() => {
    editor = signed_in("editor")
    (noted, refitted) = (add_ship(editor, "Tern"), add_ship(editor, "Skua"))
    _ = (write_note(editor, noted, "Tows well."), record_refit(editor, refitted))
    (_, [grouped]) = sister_group(editor, "Bird class", ["Gull"]) else never
    for id in [noted, refitted, copy grouped] {
      expect editor.send(Server.ships.remove(Seen.of(ship_of(editor, id)))) fails e
        and e.message.contains("she stays in the register")
      expect not editor.open_tab("/ships/{id}").is_visible("Remove from the register")
    }

    tab = editor.open_tab("/ships/{add_ship(editor, "Auk")}")
    tab.click("Remove from the register")
    tab.click("Remove")
    expect tab.texts(css("tbody strong")) == ["Gull", "Skua", "Tern"]
  })
}
