import json
import test_tabs { css }
import server/scenarios { anonymous, becomes_true, wait }
import ./borrowing
import ./briefings
import ./main { play }
import ./sample_fleet { Fleet, kemi_southbound, sample_fleet }
import ./scene_people { new_officer }
import ./scene_records { add_ship, change_convoy, listed, make_convoy, plan_of, ship_of }
import ./ships

with scenarios

test "anyone changes or ends any convoy, and the most recently changed is listed first" {
  play(() => {
    fleet = sample_fleet()
    (south, north) = (kemi_southbound(fleet), make_convoy(fleet.aino, [fleet.tern], "North"))
    expect listed(fleet.mikko) == [
      "North: Bothnia Tern (Aino)",
      "Kemi southbound: Bothnia Tern, Bothnia Skua, Nordic Gull, Kaisla (Aino)",
    ]

    wait(1h)
    _ = change_convoy(fleet.mikko, south, plan_of([fleet.tanker, fleet.tern], "South"))
    _ = change_convoy(fleet.mikko, north, north.plan)
    expect listed(fleet.aino)
      == ["South: Kaisla, Bothnia Tern (Mikko)", "North: Bothnia Tern (Aino)"]
    [later, earlier] = fleet.aino.send(Server.convoys.list()) else never
    expect 1h <= later.changed - earlier.changed < 61m

    fleet.mikko.send(Server.convoys.end(Seen.of(north)))
    expect listed(fleet.aino) == ["South: Kaisla, Bothnia Tern (Mikko)"]
    expect change_convoy(fleet.aino, north, north.plan) fails e and e.kind is :not_found
  })
}

// A Plan can't hold what's wrong here, so this writes the call by hand.
fn plan_json(name: Str, ship_ids: [Text]) -> Text {
  order = ship_ids.map(id => "\{\"ship_id\":\"{id}\"}").join(",")
  "\{\"name\":{json.encode(Text(name))},\"order\":[{order}]}"
}

test "a convoy needs a name that shows, and 1 to 12 ships of the register with none twice" {
  play(() => {
    ann = new_officer("ann")
    ids = List.filled_by(13, number => add_ship(ann, "Ship {number}"))
    longest = "ä".repeat(60)
    convoy = make_convoy(ann, ids[..12], longest)
    (was, before) = (plan_json(longest, ids[..12]), listed(ann))
    for (plan, refusal) in [
      (plan_json("", ids[..1]), "Enter a name"),
      (plan_json(" \t", ids[..1]), "Enter a name"),
      (plan_json("{longest}a", ids[..1]), "Enter a name"),
      (plan_json("\u{200b}", ids[..1]), "Enter a name"),
      (plan_json("\u{fff9} \u{fffc}\u{1d159}", ids[..1]), "shows as nothing"),
      (plan_json("\u{a0}\u{3000}\u{2800}\u{3164}\u{202e}", ids[..1]), "shows as nothing"),
      (plan_json("South", []), "1 to 12 ships"),
      (plan_json("South", ids), "1 to 12 ships"),
      (plan_json("South", [ids[0], ids[1], ids[0]]), "none twice"),
      (plan_json("South", [ids[0], "ghost"]), "no longer in the register"),
    ] {
      change = "\{\"id\":\"{convoy.id}\",\"typed\":\{\"was\":{was},\"now\":{plan}}}"
      expect ann.post("/_calls/convoys/make", "\{\"plan\":{plan}}").contains(refusal)
      expect ann.post("/_calls/convoys/change", change).contains(refusal)
    }

    expect listed(ann) == before
  })
}

test "a visitor can't see, make, change or end a convoy" {
  play(() => {
    (convoy, visitor) = (kemi_southbound(sample_fleet()), anonymous())
    expect listed(visitor) fails e and e.kind is :signed_out
    expect visitor.send(Server.convoys.make(convoy.plan)) fails e and e.kind is :signed_out
    expect change_convoy(visitor, convoy, convoy.plan) fails e and e.kind is :signed_out
    expect visitor.send(Server.convoys.end(Seen.of(convoy))) fails e and e.kind is :signed_out
  })
}

test "a ship stays in the register until she has left every convoy" {
  play(() => {
    fleet = sample_fleet()
    (south, north) = (kemi_southbound(fleet), make_convoy(fleet.aino, [fleet.tanker], "North"))
    removing = Server.ships.remove(Seen.of(ship_of(fleet.editor, fleet.tanker)))
    _ = change_convoy(fleet.aino, south, plan_of([fleet.tern]))
    expect not fleet.editor.send(Server.briefings.of_ship(fleet.tanker)).is_removable
    expect fleet.editor.send(removing) fails e
      and e.message == "She's in a convoy, so she stays in the register."

    fleet.aino.send(Server.convoys.end(Seen.of(north)))
    expect fleet.editor.send(Server.briefings.of_ship(fleet.tanker)).is_removable
    expect fleet.editor.send(removing) succeeds
  })
}

test "making, changing and ending a convoy leave every ship's notes as they were" {
  play(() => {
    fleet = sample_fleet()
    before = all_sections(fleet)
    convoy = kemi_southbound(fleet)
    expect all_sections(fleet) == before
    changed = change_convoy(fleet.mikko, convoy, plan_of([fleet.tanker, fleet.skua]))
    expect all_sections(fleet) == before
    fleet.editor.send(Server.convoys.end(Seen.of(changed)))
    expect all_sections(fleet) == before
  })
}

fn all_sections(fleet: Fleet) -> List<borrowing.Section> {
  ids: List<Text> = [fleet.tern, fleet.skua, fleet.gull, fleet.tanker]
  ids.flat_map(id => fleet.aino.send(Server.briefings.of_ship(id)).sections)
}

// ## Through the page

test "the Convoys screen has each one's ships, and who last changed it and when" with test_tabs {
  play(() => {
    fleet = sample_fleet()
    tab = fleet.aino.open_tab("/")
    tab.click("Convoys")
    expect tab.is_visible("There are no convoys.")

    south = kemi_southbound(fleet)
    _ = make_convoy(fleet.aino, [fleet.skua], "North")
    wait(1h)
    _ = change_convoy(fleet.mikko, south, plan_of([fleet.tanker, fleet.tern, fleet.gull]))
    expect becomes_true(15s, () => tab.has_text(css("tbody"), "Mikko"))
    expect tab.texts(css("tbody td")) == [
      "Kemi southbound",
      "1. Kaisla 2. Bothnia Tern 3. Nordic Gull",
      "Mikko Mar 1, 2027, 10:00 AM",
      "North",
      "1. Bothnia Skua",
      "Aino Mar 1, 2027, 9:00 AM",
    ]
    tab.click("Kemi southbound")
    expect tab.address() == "/convoys/{south.id}"
  })
}

test "ending a convoy asks first, and then its address says that there's no such convoy"
    with test_tabs {
  play(() => {
    fleet = sample_fleet()
    address: Text = "/convoys/{kemi_southbound(fleet).id}"
    (tab, ainos) = (fleet.mikko.open_tab(address), fleet.aino.open_tab(address))
    editors = fleet.editor.open_tab("/ships/{fleet.tanker}")
    tab.click("End the convoy")
    tab.click("Cancel")
    expect listed(fleet.aino).size == 1 and not editors.is_visible("Remove from the register")

    tab.click("End the convoy")
    tab.click("End it")
    expect tab.is_visible("There are no convoys.")
    tab.visit(address)
    expect tab.texts(css("h1")) == ["There's no such convoy."]
    expect becomes_true(15s, () => ainos.texts(css("h1")) == ["There's no such convoy."])
    expect becomes_true(15s, () => editors.is_visible("Remove from the register"))
  })
}

test "a convoy isn't ended if someone changes it while the question is open" with test_tabs {
  play(() => {
    fleet = sample_fleet()
    convoy = kemi_southbound(fleet)
    tab = fleet.aino.open_tab("/convoys/{convoy.id}")
    tab.click("End the convoy")
    _ = change_convoy(fleet.mikko, convoy, plan_of([fleet.tanker], "North"))
    wait(each(0s, 15s))
    tab.click("End it")
    expect listed(fleet.aino) == ["North: Kaisla (Mikko)"] and tab.has_text(css("body"), "changed")
  })
}
