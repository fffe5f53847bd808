// Scenes of what happens between people, and when something breaks.
import calls { Edit, Seen }
import tasks
import test_tabs { css }
import server/scenarios { becomes_true, kill, start, wait }
import ../share/entries { Design, Work }
import ../share/particulars { Particulars }
import ./account
import ./briefings
import ./convoys
import ./groups
import ./logbook
import ./main { play }
import ./notes
import ./people
import ./refits
import ./sample_fleet { sample_fleet }
import ./scene_people { id_of, invited, is_taken, new_officer, signed_in }
import ./scene_records {
  add_ship, correction, make_convoy, observation, particulars_for, plan_of, record_refit,
  section_of, ship_of, sister_group, texts, work, write_note,
}
import ./ships

with scenarios

// ## At the same time

test "three icebreakers add the same ship at once, and she's in the register once" {
  play(() => {
    officers = ["ann", "bo", "cy"].map(name => new_officer(name))
    simulate(only: [], () => {
      adding = Server.ships.add(particulars_for("Tern"))
      replies = tasks.map_index(3, i => officers[i].post_call(adding))
      expect replies.count(reply => reply.status() == 200) == 1
      expect replies.count(reply => reply.contains("already in the register")) == 2
    })
  })
}

test "two editors put a ship in different groups at once, and one is told" {
  play(() => {
    editors = [signed_in("editor"), invited("eeva", :editor).0]
    classes = ["Bird class", "Fish class"].map(name => sister_group(editors[0], name, []).0)
    tern = add_ship(editors[0], "Tern")
    simulate(only: [], () => {
      replies =
        tasks.map_index(2, i => editors[i].post_call(Server.groups.add_ship(classes[i], tern)))
      expect replies.count(reply => reply.contains("Tern is already in")) == 1
      expect editors[0].send(Server.groups.list()).sum(group => group.ship_names.size) == 1
    })
  })
}

test "two officers and an invitation go for one name at once, and one gets it" {
  play(() => {
    (editor, ann, bo) = (signed_in("editor"), new_officer("ann"), new_officer("bo"))
    simulate(only: [], () => {
      replies = tasks.map_index(3, i => match i {
        0 => ann.post_call(Server.account.rename(Edit.of("ann", "Aino")))
        1 => bo.post_call(Server.account.rename(Edit.of("bo", "Aino")))
        else => editor.post_call(Server.people.invite("Aino", "aino@example.com", :officer))
      })

      expect replies.count(reply => reply.contains(is_taken)) == 2
      expect editor.send(Server.people.list()).count(person => person.name == "Aino") == 1
    })
  })
}

test "two editors remove each other at once, and one of them is left" {
  play(() => {
    (editor, (eeva, eeva_id)) = (signed_in("editor"), invited("eeva", :editor))
    (editors, others) = ([editor, copy eeva], [eeva_id, id_of(eeva, "editor")])
    by_demoting = each(true, false)
    simulate(only: [], () => {
      _ = tasks.map_index(2, i => {
        if by_demoting {
          return editors[i].post_call(Server.people.set_role(others[i], :officer))
        }

        editors[i].post_call(Server.people.set_disabled(others[i], true))
      })

      expect editors.count(it => it.post_call(Server.people.list()).status() == 200) == 1
    })
  })
}

test "a note that's written as its ship is removed is either kept or refused" {
  play(() => {
    (editor, ann) = (signed_in("editor"), new_officer("ann"))
    tern = ship_of(ann, add_ship(ann, "Tern"))
    simulate(only: [], () => {
      replies = tasks.map_index(2, i => {
        if i == 0 { return editor.post_call(Server.ships.remove(Seen.of(tern))) }
        ann.post_call(Server.notes.write(tern.id, observation("Tows well.")))
      })

      if replies[1].status() == 200 {
        expect replies[0].contains("she stays in the register")
        expect texts(section_of(ann, tern.id).own) == ["Tows well."]
      } else {
        expect replies[1].contains("That ship isn't in the register.")
      }
    })
  })
}

test "a convoy that's made as its ship is removed either keeps her or is refused" {
  play(() => {
    (editor, ann) = (signed_in("editor"), new_officer("ann"))
    tern = ship_of(ann, add_ship(ann, "Tern"))
    simulate(only: [], () => {
      replies = tasks.map_index(2, i => {
        if i == 0 { return editor.post_call(Server.ships.remove(Seen.of(tern))) }
        ann.post_call(Server.convoys.make(plan_of([tern.id])))
      })

      listed = ann.send(Server.convoys.list()).map(convoy => convoy.ship_names.join(", "))
      if replies[1].status() == 200 {
        expect replies[0].contains("She's in a convoy") and listed == ["Tern"]
      } else {
        expect replies[1].contains("no longer in the register") and listed.is_empty()
      }
    })
  })
}

test "three watches change or end a convoy at once, and all but one are told" {
  play(() => {
    officers = ["ann", "bo", "cy"].map(name => new_officer(name))
    ships = ["Tern", "Skua"].map(name => add_ship(officers[0], name))
    convoy = make_convoy(officers[0], ships)
    simulate(only: [], () => {
      replies = tasks.map_index(3, i => {
        if i == 2 {
          return officers[i].post_call(Server.convoys.end(Seen.of(convoy)))
        }

        change = Edit.of(convoy.plan, plan_of([ships[i]]))
        officers[i].post_call(Server.convoys.change(convoy.id, change))
      })

      winner = replies.find_where(reply => reply.status() < 300) else panic("all were refused")
      refusal = if winner == 2 { "no such convoy" } else { "changed_elsewhere" }
      expect replies.count(reply => reply.contains(refusal)) == 2
      listed = officers[0].send(Server.convoys.list())
      expect listed.map(it => "{it.changed_by}: {it.ship_names.join(", ")}").join("")
        == ["ann: Tern", "bo: Skua", ""][winner]
    })
  })
}

// ## Screens that are out of date

test "a correction from a second device asks before it replaces the first" with test_tabs {
  play(() => {
    ann = new_officer("ann")
    tern = add_ship(ann, "Tern")
    _ = write_note(ann, tern, "Tows well.")
    (bridge, phone) = (ann.open_tab("/notes"), ann.open_tab("/notes", browser: "phone"))
    bridge.click("Correct the note of Feb 1, 2027 on Towing")
    phone.click("Correct the note of Feb 1, 2027 on Towing")
    bridge.type("What you saw", "Tows well when loaded.")
    phone.type("What you saw", "Tows badly.")
    bridge.click("Save the correction")
    phone.click("Save the correction")
    expect phone.has_text(css("dialog"), "while you were editing")
    expect texts(section_of(ann, tern).own) == ["Tows well when loaded."]
  })
}

test "a correction of a borrowed note carries on when the ship gets a note of her own"
    with test_tabs {
  play(() => {
    fleet = sample_fleet()
    tab = fleet.mikko.open_tab("/ships/{fleet.tern}")
    tab.click("Correct the note of Jan 19, 2027 on Towing")
    tab.type("What you saw", "Up to 6 knots.")
    _ = write_note(fleet.aino, fleet.tern, "Tows well.")
    expect becomes_true(15s, () => tab.count(css(".borrowed")) == 0)
    tab.click("Save the correction")
    expect texts(section_of(fleet.aino, fleet.skua).own)[1] == "Up to 6 knots."
  })
}

test "nothing that others do closes a correction, wherever it was begun" with test_tabs {
  play(() => {
    (editor, ann) = (signed_in("editor"), new_officer("ann"))
    (birds, [tern, skua]) = sister_group(editor, "Bird class", ["Tern", "Skua"]) else never
    _ = write_note(ann, tern, "Tows well.")
    tab = ann.open_tab(each(Text("/ships/{tern}"), Text("/ships/{skua}"), Text("/notes")))
    tab.click("Correct the note of Feb 1, 2027 on Towing")
    tab.type("What you saw", "Tows badly.")

    ship = each(copy tern, copy skua)
    match each("refit", "regrouping", "page of notes") {
      "refit" => _ = record_refit(editor, ship, on: "2027-02-15")
      "regrouping" => editor.send(Server.groups.remove_ship(birds, ship))
      else => for _ in 0..20 { _ = write_note(editor, ship, "Sheers.") }
    }

    wait(15s)
    tab.click("Save the correction")
    mine = ann.send(Server.logbook.latest(true, none)).items
    expect mine.map(it => it.note.observation) == [observation("Tows badly.")]
    expect tab.count(css("dialog")) == 0
  })
}

test "an editor's change to a ship, group, refit or name can't undo one that they haven't seen" {
  play(() => {
    editor = signed_in("editor")
    (group, [tern]) = sister_group(editor, "Bird class", ["Tern"]) else never
    (refit, auk) = (record_refit(editor, tern), ship_of(editor, add_ship(editor, "Auk")))
    (ship, design) = (auk.particulars, Design { name: "Bird class" })

    // Both rounds start from the values as they first were.
    for text in ["First", "Late"] {
      replies = [
        editor.post_call(Server.ships.correct(auk.id, Edit.of(ship, Particulars {
          ..ship,
          flag: text,
        }))),
        editor.post_call(Server.groups.correct(group, Edit.of(design, Design {
          ..design,
          yard: text,
        }))),
        editor.post_call(Server.refits.correct(tern, refit, correction(work(), Work {
          ..work(),
          summary: text,
        }))),
        editor.post_call(Server.account.rename(Edit.of("Fleet editor", text))),
      ]

      expect replies.all(
        reply => reply.contains(if text == "First" { text } else { "changed_elsewhere" })
      )
    }

    expect editor.send(Server.ships.remove(Seen.of(auk))) fails e and e.code == "changed_elsewhere"
    briefing = editor.send(Server.briefings.of_ship(tern))
    expect briefing.group?.design.yard == "First" and briefing.refits[0].work.summary == "First"
    expect ship_of(editor, auk.id).particulars.flag == "First"
    expect editor.send(Server.account.my_name()) == "First"
  })
}

test "an editor who is demoted while a save is on its way is refused, and told why" with test_tabs {
  play(() => {
    (editor, (eeva, eeva_id)) = (signed_in("editor"), invited("eeva", :editor))
    tab = eeva.open_tab("/groups")
    tab.click("New group")
    tab.type("Name of the design", "Bird class")
    tab.set_network(:late_request(2s))
    tab.click("Create the group")
    editor.send(Server.people.set_role(eeva_id, :officer))
    expect becomes_true(10s, () => tab.is_visible("Only a fleet editor can change sister groups."))
    expect editor.send(Server.groups.list()).is_empty()
  })
}

test "an officer who has left reads nothing more, and their notes stay" {
  play(() => {
    (editor, (ann, ann_id)) = (signed_in("editor"), invited("ann"))
    tern = add_ship(ann, "Tern")
    _ = write_note(ann, tern, "Tows well.")
    editor.send(Server.people.set_disabled(ann_id, true))
    expect section_of(ann, tern) fails e and e.kind is :signed_out
    expect section_of(editor, tern).own[0].author == "ann"
  })
}

// ## A slip of the hand

test "Escape closes a form that's untouched, and asks first about any other" with test_tabs {
  play(() => {
    fleet = sample_fleet()
    _ = write_note(fleet.editor, fleet.tern, "Tows well.")
    (briefing, group) = (Text("/ships/{fleet.tern}"), Text("/groups/{fleet.group}"))
    (address, button, field) = each(
      (copy briefing, "Write a note", "What you saw"),
      (copy briefing, "Write a note", "Ice and weather"),
      (copy briefing, "Correct the note of Feb 1, 2027 on Towing", "What you saw"),
      (copy briefing, "Record a refit", "What was done"),
      (copy briefing, "Correct the refit of Aug 20, 2025", "What was done"),
      (copy briefing, "Correct her particulars", "Former names"),
      (Text("/"), "Add a ship", "Name"),
      (Text("/convoys"), "New convoy", "Name"),
      (Text("/groups"), "New group", "What the ships have in common"),
      (copy group, "Edit the group", "What the ships have in common"),
    )
    tab = fleet.editor.open_tab(address)
    tab.click(button)
    tab.press("escape")
    expect tab.count(css("dialog")) == 0

    tab.click(button)
    tab.type(field, "Some words")
    tab.press("escape")
    tab.click("Keep writing")
    expect tab.value(field) == "Some words"
    tab.press("escape")
    tab.click("Discard")
    expect tab.count(css("dialog")) == 0
  })
}

// ## A bad link, and a bad server

test "a briefing stays while the link is down, says that it may be behind, and catches up"
    with test_tabs {
  play(() => {
    fleet = sample_fleet()
    tab = fleet.aino.open_tab("/ships/{fleet.tern}")
    tab.set_network(:offline)
    _ = record_refit(fleet.editor, fleet.skua)
    wait(5m)
    expect tab.count(css(".borrowed")) == 2
    expect tab.has_text(css("body"), "This page couldn't be brought up to date.")
    tab.set_network(:ok)
    expect becomes_true(2m, () => tab.count(css(".borrowed")) == 0)
  })
}

test "a note is saved once, whatever the network does" with test_tabs {
  play(() => {
    ann = new_officer("ann")
    tab = ann.open_tab("/ships/{add_ship(ann, "Tern")}")
    tab.click("Add a note on Towing")
    tab.type("What you saw", "Tows well.")
    tab.set_network(each(:lost_request(1), :lost_reply(1), :repeat(5s)))
    tab.click("Save the note")
    wait(45s)
    expect tab.texts(css(".note-text")) == ["Tows well."] and tab.count(css("dialog")) == 0
  })
}

test "a note is saved once, even if the server crashes or its disk fails" {
  play(() => {
    ann = new_officer("ann")
    tern = add_ship(ann, "Tern")
    same_call = ann.with_header("idempotency-key", "first-note")
    _ = simulate(() => same_call.post_call(Server.notes.write(tern, observation("Tows well."))))
    _ = write_note(same_call, tern, "Tows well.")
    expect texts(section_of(ann, tern).own) == ["Tows well."]
  })
}

test "a briefing is the same after a restart" {
  play(() => {
    fleet = sample_fleet()
    before = fleet.aino.send(Server.briefings.of_ship(fleet.tern))
    kill()
    start([])
    expect fleet.aino.send(Server.briefings.of_ship(fleet.tern)) == before
  })
}
