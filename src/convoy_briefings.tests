import calls { Seen }
import test_tabs { css }
import server/scenarios { TestClient, anonymous, becomes_true, kill, start, wait }
import ../share/particulars { Particulars }
import ./groups
import ./main { play }
import ./notes
import ./sample_fleet { kemi_southbound, sample_fleet, set_mikko_disabled }
import ./scene_records {
  briefing_of, caution, change_convoy, make_convoy, particulars_for, plan_of, record_refit,
  restore_note, retire_note, section_of, write_note,
}
import ./ships

with scenarios

fn named(ship: Member) -> Text { "{ship.place} {ship.name.cut(' ').1 else ship.name}" }

// Each caution's first words, where it was observed, and the ships that it's put to.
fn cautions(reader: TestClient, convoy: Convoy) -> List<Text> {
  briefing_of(reader, convoy).sections.flat_map(section => section.cautions).map(it => {
    uses = it.uses.map(use => "{named(use.ship)} {if use.is_own { "owns" } else { "borrows" }}")
    "{it.note.observation.text.first_bytes(10)} on {it.note.ship_name}: {uses.join(", ")}"
  })
}

fn silent(reader: TestClient, convoy: Convoy) -> List<Text> {
  briefing_of(reader, convoy).sections.map(section => section.silent.map(named).join(", "))
}

test "a convoy's briefing has each caution once, and names the ships that have no notes in use" {
  play(() => {
    fleet = sample_fleet()
    convoy = kemi_southbound(fleet)
    expect cautions(fleet.mikko, convoy) == [
      "In ballast on Bothnia Skua: 1 Tern borrows, 2 Skua owns",
      "Slow to go on Bothnia Skua: 2 Skua owns, 3 Gull borrows",
      "Sheers to  on Bothnia Tern: 1 Tern owns, 2 Skua borrows, 3 Gull borrows",
    ]
    expect silent(fleet.mikko, convoy) == [
      "4 Kaisla",
      "4 Kaisla",
      "1 Tern, 4 Kaisla",
      "4 Kaisla",
      "1 Tern, 2 Skua, 4 Kaisla",
      "1 Tern, 2 Skua, 3 Gull, 4 Kaisla",
    ]
  })
}

test "a caution stays when the ship that it was observed on leaves, and after a restart" {
  play(() => {
    fleet = sample_fleet()
    plan = plan_of([fleet.tanker, fleet.tern, fleet.gull])
    convoy = change_convoy(fleet.mikko, kemi_southbound(fleet), plan)
    before = (briefing_of(fleet.aino, convoy), fleet.aino.send(Server.convoys.list()))
    expect cautions(fleet.aino, convoy) == [
      "In ballast on Bothnia Skua: 2 Tern borrows",
      "Slow to go on Bothnia Skua: 3 Gull borrows",
      "Sheers to  on Bothnia Tern: 2 Tern owns, 3 Gull borrows",
    ]

    kill()
    start([])
    expect (briefing_of(fleet.aino, convoy), fleet.aino.send(Server.convoys.list())) == before
  })
}

test "a refit or a retirement takes a caution out of a convoy's briefing" {
  play(() => {
    fleet = sample_fleet()
    convoy = kemi_southbound(fleet)
    _ = record_refit(fleet.editor, fleet.skua, :engine, on: "2027-03-01")
    both = cautions(fleet.aino, convoy)
    expect both.map(it => it.first_bytes(6)) == ["In bal", "Sheers"]
    expect silent(fleet.aino, convoy)[1] == "2 Skua, 3 Gull, 4 Kaisla"

    set_mikko_disabled(fleet, true)
    retire_note(fleet.editor, section_of(fleet.editor, fleet.tern, :steering).own[0])
    expect cautions(fleet.aino, convoy) == both[..1]
    restore_note(fleet.editor, section_of(fleet.editor, fleet.tern, :steering).history[0])
    expect cautions(fleet.aino, convoy) == both
  })
}

test "a ship's hidden cautions are counted in full, even if they're shown for another ship" {
  play(() => {
    fleet = sample_fleet()
    _ = write_note(fleet.mikko, fleet.tern, "Not towed.")
    for convoy in [kemi_southbound(fleet), make_convoy(fleet.aino, [fleet.tern])] {
      hiding = briefing_of(fleet.aino, convoy).sections.map(section => {
        section.hiding.map(it => "{named(it.ship)}: {it.count}").join(", ")
      })

      expect hiding == ["1 Tern: 1", "", "", "", "", ""]
    }
  })
}

test "cautions come most recently observed first, and two with the same words are both there" {
  play(() => {
    fleet = sample_fleet()
    for (ship, text, day) in [
      (copy fleet.tanker, "Oldest.", "2020-01-01"),
      (copy fleet.skua, "Same.", "2026-01-01"),
      (copy fleet.tanker, "Same.", "2026-01-01"),
      (copy fleet.skua, "Same.", "2026-01-01"),
      (copy fleet.tanker, "Newest.", "2027-01-01"),
    ] {
      _ = fleet.aino.send(Server.notes.write(ship, caution(text, :bridge, day)))
    }

    ships: List<Text> = [fleet.tanker, fleet.skua]
    convoy = make_convoy(fleet.aino, each(copy ships, ships.reversed()))
    shown = briefing_of(fleet.aino, convoy).sections[Int(Topic.bridge)].cautions
    expect shown.map(it => "{it.note.observation.text} {it.note.ship_name}") == [
      "Newest. Kaisla",
      "Same. Bothnia Skua",
      "Same. Kaisla",
      "Same. Bothnia Skua",
      "Oldest. Kaisla",
    ]
  })
}

test "a visitor gets no convoy's briefing, and nor does anyone once it has ended" {
  play(() => {
    fleet = sample_fleet()
    convoy = kemi_southbound(fleet)
    expect briefing_of(anonymous(), convoy) fails e and e.kind is :signed_out
    fleet.mikko.send(Server.convoys.end(Seen.of(convoy)))
    expect fleet.aino.send(Server.convoy_briefings.of_convoy(convoy.id)) is none
  })
}

// ## On the page

test "a convoy's page has its ships in order, and puts each caution to those that use it"
    with test_tabs {
  play(() => {
    fleet = sample_fleet()
    tab = fleet.mikko.open_tab("/convoys/{kemi_southbound(fleet).id}")
    expect tab.texts(css("h1")) == ["Kemi southbound"] and tab.title() == "Kemi southbound"
    expect tab.texts(css("tbody td:not(:last-child)")).chunks(3).list().map(row => row.join(" | "))
      == [
        "1. Bothnia Tern IMO 9416408 | IA | 14.0 m",
        "2. Bothnia Skua IMO 9176955 | IA | 14.0 m",
        "3. Nordic Gull IMO 9725134 | IA | 14.0 m",
        "4. Kaisla IMO 9098775 | Not known | Not known",
      ]
    expect tab.texts(css(".topic p")) == [
      "No notes are in use for 4. Kaisla",
      "Observed on Bothnia Skua, IMO 9176955. 1. Bothnia Tern: borrowed 2. Bothnia Skua: her own",
      "Caution: In ballast, the bulb rides up on our stern fender.",
      "Feb 11, 2026 · Aino · Polaris · Ridged ice",
      "No notes are in use for 4. Kaisla",
      "Observed on Bothnia Skua, IMO 9176955. 2. Bothnia Skua: her own 3. Nordic Gull: borrowed",
      "Caution: Slow to go astern. Keep five cables in convoy.",
      "Feb 14, 2025 · Aino · Polaris",
      "No cautions are in use on this topic.",
      "No notes are in use for 1. Bothnia Tern, 4. Kaisla",
      "No notes are in use for 4. Kaisla",
      "Observed on Bothnia Tern, IMO 9416408. 1. Bothnia Tern: her own 2. Bothnia Skua: borrowed 3. Nordic Gull: borrowed",
      "Caution: Sheers to port when she meets the channel's edge.",
      "Mar 15, 2026 · Mikko · Polaris",
      "No cautions are in use on this topic.",
      "No notes are in use for 1. Bothnia Tern, 2. Bothnia Skua, 4. Kaisla",
      "No cautions are in use on this topic.",
      "No notes are in use for 1. Bothnia Tern, 2. Bothnia Skua, 3. Nordic Gull, 4. Kaisla",
    ]
    expect tab.has_text(css("main"), "Plain notes and history are left out")
    tab.click(css("tbody a", text: "Nordic Gull"))
    expect tab.address() == "/ships/{fleet.gull}"
  })
}

test "an open convoy follows a note that hides a sister's cautions, and counts all of them"
    with test_tabs {
  play(() => {
    fleet = sample_fleet()
    tab = fleet.aino.open_tab("/convoys/{kemi_southbound(fleet).id}")
    _ = write_note(fleet.mikko, fleet.tern, "Not towed.")
    uses = css("#topic-towing .use")
    expect becomes_true(15s, () => tab.texts(uses) == ["2. Bothnia Skua: her own"])
    expect tab.texts(css(".hidden-cautions"))
      == ["1. Bothnia Tern has 1 caution on her sisters, which her own notes hide."]

    for number in 0..11 {
      _ = fleet.mikko.send(Server.notes.write(fleet.skua, caution("Caution {number}")))
    }

    expect becomes_true(15s, () => tab.count(css("#topic-towing .caution")) == 12)
    expect tab.texts(uses) == List.filled(12, Text("2. Bothnia Skua: her own"))
    expect tab.texts(css(".hidden-cautions"))
      == ["1. Bothnia Tern has 12 cautions on her sisters, which her own notes hide."]
    tab.click(css(".hidden-cautions a"))
    expect tab.has_text(css(".hidden-cautions"), "Bothnia Skua, IMO 9176955, has 12 cautions")
  })
}

test "a caution is corrected or retired from a convoy's page, as from any other" with test_tabs {
  play(() => {
    fleet = sample_fleet()
    address: Text = "/convoys/{kemi_southbound(fleet).id}"
    tab = fleet.aino.open_tab(address)
    tab.click("Correct the note of Feb 11, 2026 on Towing")
    tab.type("What you saw", "Rides up.")
    tab.click("Save the correction")
    expect tab.texts(css("#topic-towing .note-text")) == ["Caution: Rides up."]

    set_mikko_disabled(fleet, true)
    editors = fleet.editor.open_tab(address)
    editors.click("Retire the note of Mar 15, 2026 on Steering")
    editors.type("Why it's being retired", "Another ship.")
    editors.click("Retire the note")
    expect editors.count(css(".note")) == 2 and not editors.screen().contains("Sheers")
  })
}

test "a correction stays open when someone else changes or ends the convoy" with test_tabs {
  play(() => {
    fleet = sample_fleet()
    convoy = kemi_southbound(fleet)
    tab = fleet.aino.open_tab("/convoys/{convoy.id}")
    tab.click("Correct the note of Feb 11, 2026 on Towing")
    tab.type("What you saw", "Rides up.")
    changed = change_convoy(fleet.mikko, convoy, plan_of([fleet.tanker]))
    if each(false, true) { fleet.mikko.send(Server.convoys.end(Seen.of(changed))) }
    expect becomes_true(15s, () => tab.count(css(".note")) == 0)
    wait(15s)
    tab.click("Save the correction")
    expect section_of(fleet.aino, fleet.skua).own[0].observation.text == "Rides up."
  })
}

test "the form that retires a note stays open when someone else ends the convoy" with test_tabs {
  play(() => {
    fleet = sample_fleet()
    set_mikko_disabled(fleet, true)
    convoy = make_convoy(fleet.aino, [fleet.tern, fleet.skua])
    tab = fleet.editor.open_tab("/convoys/{convoy.id}")
    tab.click("Retire the note of Mar 15, 2026 on Steering")
    tab.type("Why it's being retired", "Another ship.")
    fleet.aino.send(Server.convoys.end(Seen.of(convoy)))
    expect becomes_true(15s, () => tab.texts(css("h1")) == ["There's no such convoy."])
    expect tab.value("Why it's being retired") == "Another ship."

    tab.click("Retire the note")
    [retired] = section_of(fleet.aino, fleet.tern, :steering).history else panic("not retired")
    expect retired.author == "Mikko" and retired.retirement?.reason == "Another ship."
  })
}

// ## On a phone, and on paper
// test/printed_convoy.py checks the ink and the sheets.

test "no screen of a convoy scrolls sideways on a phone or a tablet, even with the longest names"
    with test_tabs {
  play(() => {
    (fleet, longest) = (sample_fleet(), "W".repeat(60))
    wide = fleet.aino.send(Server.ships.add(Particulars {
      ..particulars_for(longest),
      former_names: "W".repeat(100),
      ice_class: :ia_super,
      beam: 500.0,
    }))

    fleet.editor.send(Server.groups.add_ship(fleet.group, wide))
    _ = fleet.aino.send(Server.notes.write(wide, caution("W".repeat(2_000))))
    convoys = [kemi_southbound(fleet), make_convoy(fleet.aino, [wide, copy fleet.tern], longest)]
    tab = fleet.editor.open_tab("/")
    width = each(390, 768)
    tab.resize(width, 800)
    for address in [Text("/convoys")] + convoys.map(convoy => "/convoys/{convoy.id}") {
      tab.visit(address)
      expect not tab.overflows_horizontally(css("html"))
      boxes = tab.bounding_boxes(css("main :is(a, h1, .mark, .use), .masthead :is(a, button)"))
      expect boxes.all(box => box.x + box.width <= F64(width))
    }

    tab.click("Change the convoy")
    expect not tab.overflows_horizontally(css("dialog"))
  })
}

test "on paper, each of a convoy's marks says in words what it means" with test_tabs {
  play(() => {
    fleet = sample_fleet()
    tab = fleet.aino.open_tab("/convoys/{kemi_southbound(fleet).id}")
    on_screen = tab.texts(css(".topic p"))
    expect tab.texts(css(".caption")).is_empty()

    tab.resize(720, 1000)  // about a sheet of A4
    tab.set_printing(true)
    expect tab.texts(css("button")).is_empty() and tab.texts(css(".topic p")) == on_screen
    expect tab.texts(css(".caption")).size == 24
    expect tab.texts(css("tr:first-child .caption")) == [
      "Towing 2 borrowed Caution",
      "Engine response 1 own note",
      "Deck fittings None since refit",
      "Steering 2 own notes Caution",
      "Behavior in ice No notes",
      "Bridge and lights No notes",
    ]
    expect tab.bounding_boxes(css(".caption, .use")).all(box => box.x + box.width <= 720.0)
  })
}
