import test_tabs { css }
import server/scenarios { TestClient, anonymous }
import ./account { joined }
import ./main { play }

with scenarios

// Makes up a valid IMO number from a name, so that a scene needs only the name.
pub fn particulars_for(name: Str) -> Particulars {
  var serial = 0
  for byte in name.bytes { serial = (serial * 31 + byte) % 100_000 }
  imo = "0123456789".chars.list()
    .filter_map(last => particulars.Imo.of("9{serial.zero_pad(5)}{last}"))[0]
  Particulars { name, imo }
}

// Returns her id.
pub fn add_ship(member: TestClient, name: Str) -> Text {
  member.send(Server.ships.add(particulars_for(name)))
}

test "an officer adds a ship, once its IMO number is right and not taken" with test_tabs {
  play(() => {
    ann = joined("ann")
    _ = ann.send(Server.ships.add(Particulars { name: "Baltic Tern", imo: "9074729" }))
    tab = ann.open_tab("/")
    tab.click("Add a ship")
    tab.type("Name", "Baltic Skua")
    tab.type("IMO number", "9074728")
    tab.click("Add to the register")
    expect tab.is_visible("That isn't a valid IMO number. Check its seven digits.")

    tab.type("IMO number", "9074729")
    tab.click("Add to the register")
    expect tab.is_visible("IMO 9074729 is already in the register, as Baltic Tern.")

    tab.type("IMO number", "9176187")
    tab.click("Add to the register")
    expect tab.texts(css("h1")) == ["Baltic Skua"]
    tab.click("Ships")
    expect tab.texts(css("tbody strong")) == ["Baltic Skua", "Baltic Tern"]
  })
}

test "a ship is found by her name, a former name, her IMO number or her call sign" with test_tabs {
  play(() => {
    ann = joined("ann")
    _ = add_ship(ann, "Baltic Tern")
    _ = ann.send(Server.ships.add(Particulars {
      name: "Västanvik",
      imo: "9074729",
      call_sign: "SBQX",
      former_names: "Nordic Star",
    }))

    tab = ann.open_tab("/")
    tab.type("Search ships", each("vastan", "nordic", "9074729", "IMO 9074729", "sbqx"))
    expect tab.texts(css("tbody strong")) == ["Västanvik"]
  })
}

test "a visitor can't read the register or add to it" {
  play(() => {
    expect anonymous().send(Server.ships.list()) fails e and e.kind is :signed_out
    expect add_ship(anonymous(), "Baltic Tern") fails e and e.kind is :signed_out
  })
}
