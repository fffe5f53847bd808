import test_tabs { BrowserTab, css }
import server/scenarios { anonymous, wait }
import ./groups
import ./main { play }
import ./sample_fleet { give_gull_former_names, sample_fleet, searches_for_gull }
import ./scene_people { new_officer, signed_in }
import ./scene_records { add_ship, sister_group }
import ./ships

with scenarios, test_tabs

fn names(tab: BrowserTab) -> List<Text> { tab.texts(css("tbody strong")) }

test "a ship is found by her name, a former name, her IMO number or her call sign" {
  play(() => {
    ann = new_officer("ann")
    _ = add_ship(ann, "Baltic Tern")
    _ = ann.send(Server.ships.add(Particulars {
      name: "Västanvik",
      imo: "9074729",
      call_sign: "SBQX",
      former_names: "Nordic Star",
    }))

    tab = ann.open_tab("/")
    tab.type("Search ships", each("vastan", "nordic", "9074729", "IMO 9074729", "sbqx"))
    wait(1s)
    expect names(tab) == ["Västanvik"]
    tab.press_in("Search ships", "enter")
    expect tab.texts(css("h1")) == ["Västanvik"]
  })
}

test "Enter opens no briefing while several ships match" {
  play(() => {
    tab = sample_fleet().aino.open_tab("/")
    tab.type("Search ships", "bothnia")
    wait(1s)
    tab.press_in("Search ships", "enter")

    // Nordic Gull matches by her group.
    expect names(tab) == ["Bothnia Skua", "Bothnia Tern", "Nordic Gull"]
  })
}

test "Enter doesn't take a ship that's alone on the last page for the only match" {
  play(() => {
    ann = new_officer("ann")
    for number in 1..=26 { _ = add_ship(ann, "Ship {number.zero_pad(2)}") }
    tab = ann.open_tab("/?search=ship&page=2")
    tab.press_in("Search ships", "enter")
    expect tab.texts(css("h1")) == ["Which ship is approaching?"] and names(tab) == ["Ship 26"]
  })
}

test "Enter opens a briefing just when one ship in the whole register matches" {
  play(() => {
    ann = new_officer("ann")
    _ = add_ship(ann, "Tern")
    matches = each(0, 1, 2, 10, 11, 21)
    for number in 0..matches { _ = add_ship(ann, "Skua {number}") }
    tab = ann.open_tab("/?search=skua&size=10&page={each(1..=3)}")
    tab.press_in("Search ships", "enter")
    expect tab.texts(css("h1"))
      == [if matches == 1 { "Skua 0" } else { "Which ship is approaching?" }]
  })
}

test "Enter doesn't open Nordic Gull, of the group Bothnia 6000, for Bothnia Gull" {
  play(() => {
    (typed, heading) = each(
      ("Bothnia Gull", "Which ship is approaching?"),
      ("Nordic Gull", "Nordic Gull"),
      ("V2GL", "Nordic Gull"),
    )
    tab = sample_fleet().aino.open_tab("/")
    tab.type("Search ships", typed)
    wait(1s)
    expect names(tab) == ["Nordic Gull"]
    tab.press_in("Search ships", "enter")
    expect tab.texts(css("h1")) == [heading]
  })
}

test "Enter doesn't open a ship by words from two of her names" {
  play(() => {
    fleet = sample_fleet()
    give_gull_former_names(fleet)
    tab = fleet.aino.open_tab("/")
    for (typed, opens) in searches_for_gull {
      tab.visit("/")
      tab.type("Search ships", typed)
      wait(1s)
      expect names(tab) == ["Nordic Gull"]
      tab.press_in("Search ships", "enter")
      expect tab.texts(css("h1"))
        == [if opens { "Nordic Gull" } else { "Which ship is approaching?" }]
    }
  })
}

// Each word has the ships that it's a name or a number of, and those whose group has it.
const search_words: List<(Text, List<Text>, List<Text>)> = [
  ("VASTAN", ["Västanvik"], []),
  ("star", ["Västanvik"], []),
  ("9074729", ["Västanvik"], []),
  ("sbqx", ["Västanvik"], []),
  ("nordic", ["Västanvik"], ["Västanvik"]),
  ("tern", ["Baltic Tern"], ["Västanvik"]),
  ("åland", [], ["Västanvik"]),
  ("6000", [], ["Västanvik"]),
  ("baltic", ["Baltic Tern"], []),
  ("sweden", [], []),
]

fn mixes_her_names(typed: [Text]) -> Bool {
  typed.has("VASTAN") and (typed.has("star") or typed.has("nordic"))
}

test "for any two words, Enter opens a ship just when she alone is listed and both fit one name" {
  play(() => {
    editor = signed_in("editor")
    _ = add_ship(editor, "Baltic Tern")
    (group, _) = sister_group(editor, "Åland Nordic Tern 6000", [])
    editor.send(Server.groups.add_ship(group, editor.send(Server.ships.add(Particulars {
      name: "Västanvik",
      imo: "9074729",
      call_sign: "SBQX",
      former_names: "Nordic Star",
      flag: "Sweden",
    }))))

    tab = editor.open_tab("/")
    first = search_words[each(0..search_words.size)]
    for second in search_words {
      words = [copy first, copy second]
      listed = ["Baltic Tern", "Västanvik"]
        .map(ship => Text(ship))
        .filter(ship => words.all(((_, own, grouped)) => own.has(ship) or grouped.has(ship)))
      tab.visit("/?search={first.0}+{second.0}")
      expect names(tab) == listed

      tab.press_in("Search ships", "enter")
      opens = listed is [only]
        and words.all(((_, own, _)) => own.has(only))
        and not mixes_her_names([first.0, second.0])
      expect tab.texts(css("h1")) == if opens { listed } else { ["Which ship is approaching?"] }
    }
  })
}

test "Enter never opens the match of an earlier search" {
  play(() => {
    tab = sample_fleet().aino.open_tab("/?search=skua")
    tab.set_network(:offline)
    tab.type("Search ships", "tern")
    tab.press_in("Search ships", "enter")
    tab.set_network(:ok)
    wait(1m)
    expect names(tab) == ["Bothnia Tern"]
  })
}

test "a ship's row has her particulars, and marks that say what her briefing has" {
  play(() => {
    tab = sample_fleet().aino.open_tab("/?search=tern")
    expect tab.texts(css("tbody td"))[..3]
      == ["Bothnia Tern IMO 9416408", "General cargo Ice class IA", "Bothnia 6000"]
    labels = [1, 2, 3, 4, 5, 6].map(
      n => tab.attribute(css("td .mark:nth-child({n})"), "aria-label") else ""
    )
    expect labels == [
      "Towing: 2 borrowed, with a caution",
      "Engine response: 1 own note",
      "Deck fittings: None since refit",
      "Steering: 2 own notes, with a caution",
      "Behavior in ice: No notes",
      "Bridge and lights: No notes",
    ]
  })
}

test "the register is sorted and paged" {
  play(() => {
    fleet = sample_fleet()
    expect names(fleet.aino.open_tab("/?sort=-kind"))[0] == "Kaisla"
    expect names(fleet.aino.open_tab("/?sort=group"))
      == ["Kaisla", "Bothnia Skua", "Bothnia Tern", "Nordic Gull"]

    for number in reverse 1..=23 { _ = add_ship(fleet.aino, "Ship {number.zero_pad(2)}") }
    expect names(fleet.aino.open_tab("/")).size == 25
    expect names(fleet.aino.open_tab("/?page=2")) == ["Ship 22", "Ship 23"]
  })
}

test "the register starts empty, and a visitor can't search it" {
  play(() => {
    expect new_officer("ann").open_tab("/").is_visible("The register is empty. Add the first ship.")
    expect anonymous().send(Server.register.search(Query {})) fails e and e.kind is :signed_out
  })
}
