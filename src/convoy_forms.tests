// The forms that make and change a convoy, through the page.
import test_tabs { BrowserTab, css }
import server/scenarios { wait }
import ./convoys { Convoy }
import ./main { play }
import ./sample_fleet {
  Fleet, give_gull_former_names, kemi_southbound, sample_fleet, searches_for_gull,
}
import ./scene_records { add_ship, change_convoy, listed, make_convoy, plan_of }

with scenarios, test_tabs

const size_rule = "A convoy has 1 to 12 ships, none twice."

fn new_form(fleet: Fleet) -> BrowserTab {
  tab = fleet.aino.open_tab("/convoys")
  tab.click("New convoy")
  tab
}

fn search(tab: BrowserTab, typed: Str) {
  tab.type("Add a ship", typed)
  wait(1s)
}

fn enter(tab: BrowserTab, typed: Str) {
  search(tab, typed)
  tab.press_in("Add a ship", "enter")
}

fn order(tab: BrowserTab) -> List<Text> {
  tab.texts(css(".berth")).map(row => Text(row.cut(',').0))
}

fn move_kaisla_to_the_front(tab: BrowserTab) {
  handle = css("dialog li:last-child button:not(.ghost)")
  tab.press_in(handle, "space")
  for _ in 0..3 { tab.press("arrowup") }
  tab.press("space")
}

test "an officer makes a convoy by Enter, by the arrows or by a click" {
  play(() => {
    fleet = sample_fleet()
    tab = new_form(fleet)
    tab.type("Name", "Kemi southbound")
    enter(tab, "tern")
    search(tab, "bothnia")
    expect tab.texts(css("[role=option]")) == [
      "Bothnia Skua, IMO 9176955",
      "Bothnia Tern, IMO 9416408 · already added",
      "Nordic Gull, IMO 9725134",
    ]
    tab.press_in("Add a ship", "arrowdown")
    tab.press_in("Add a ship", "enter")
    search(tab, "6000")
    tab.click("Nordic Gull, IMO 9725134")
    enter(tab, "IMO 9098775")
    expect order(tab) == ["1. Bothnia Tern", "2. Bothnia Skua", "3. Nordic Gull", "4. Kaisla"]
    expect listed(fleet.aino).is_empty()

    tab.click("Make the convoy")
    expect tab.texts(css("h1")) == ["Kemi southbound"] and tab.count(css(".caution")) == 3
    expect listed(fleet.aino)
      == ["Kemi southbound: Bothnia Tern, Bothnia Skua, Nordic Gull, Kaisla (Aino)"]
  })
}

test "Enter adds a ship only where it would open her in the register" {
  set_time_limit(120s)
  play(() => {
    fleet = sample_fleet()
    give_gull_former_names(fleet)
    tab = new_form(fleet)
    for (typed, adds) in searches_for_gull {
      search(tab, typed)
      expect tab.texts(css("[role=option]"))
        == ["Nordic Gull, IMO 9725134 · ex Bothnia Star, Polar Wind"]
      tab.press_in("Add a ship", "enter")
      expect order(tab).size == if adds { 1 } else { 0 }
      expect tab.count(css("[role=option]")) == if adds { 0 } else { 1 }
      if adds { tab.click("Take out Nordic Gull, IMO 9725134") }
    }
  })
}

test "Enter doesn't add a ship twice, or the last of several matches, or an earlier search's" {
  play(() => {
    fleet = sample_fleet()
    _ = add_ship(fleet.aino, "Arctic Tern")
    tab = new_form(fleet)
    tab.type("Name", "South")
    for typed in ["bothnia tern", "bothnia tern", "tern", ""] { enter(tab, typed) }
    search(tab, "skua")
    tab.set_network(:offline)
    enter(tab, "kaisla")
    tab.set_network(:ok)
    wait(1m)
    expect order(tab) == ["1. Bothnia Tern"]

    // Nor is the convoy made without a ship whose name is still in the field.
    tab.press("escape")
    tab.click("Make the convoy")
    expect tab.is_visible("Choose a ship from the list, or clear this.")
    expect listed(fleet.aino).is_empty()
  })
}

test "a search lists the first 25 ships or says that none matches, and Enter then adds none" {
  play(() => {
    fleet = sample_fleet()
    names = List.filled_by(30, at => Text("Ship {(at + 1).zero_pad(2)}"))
    for name in names { _ = add_ship(fleet.aino, name) }
    tab = new_form(fleet)
    enter(tab, "ship")
    expect tab.texts(css("[role=option]")).map(row => Text(row.cut(',').0)) == names[..25]
    expect tab.is_visible("The first 25 of 30. Type more to see others.") and order(tab).is_empty()
    enter(tab, "zzz")
    expect tab.is_visible("No ship in the register matches.") and order(tab).is_empty()
  })
}

test "Enter doesn't add a ship because the pointer is over her" {
  play(() => {
    tab = new_form(sample_fleet())
    search(tab, "Bothnia Gull")
    tab.hover("Nordic Gull, IMO 9725134")
    tab.press("enter")
    expect order(tab).is_empty()
  })
}

test "the form says why it refuses a name, no ships or 13, and keeps what was entered" {
  set_time_limit(120s)
  play(() => {
    fleet = sample_fleet()
    tab = new_form(fleet)
    tab.type("Name", "a".repeat(61))
    tab.click("Make the convoy")
    expect tab.is_visible("Enter a name of up to 60 characters.") and tab.is_visible(size_rule)

    for letter in "ABCDEFGHIJKLM".chars {
      _ = add_ship(fleet.aino, "Ship-{letter}")
      enter(tab, "Ship-{letter}")
    }

    expect not tab.is_visible(size_rule)
    tab.type("Name", "\u{2800}")
    tab.click("Make the convoy")
    expect tab.is_visible(size_rule)
    tab.click(css("dialog li:last-child button.ghost"))
    tab.click("Make the convoy")
    expect tab.is_visible("That name shows as nothing. Type another.") and order(tab).size == 12

    tab.type("Name", "South")
    tab.click("Make the convoy")
    expect tab.count(css("tbody tr")) == 12
  })
}

test "the next watch renames a convoy, takes a ship out and moves another to the front" {
  play(() => {
    fleet = sample_fleet()
    tab = fleet.mikko.open_tab("/convoys/{kemi_southbound(fleet).id}")
    tab.click("Change the convoy")
    tab.type("Name", "Oulu southbound")
    move_kaisla_to_the_front(tab)
    tab.click("Take out Bothnia Skua, IMO 9176955")
    tab.click("Save")
    expect listed(fleet.aino) == ["Oulu southbound: Kaisla, Bothnia Tern, Nordic Gull (Mikko)"]
    expect tab.count(css(".caution")) == 3
    expect tab.texts(css("#topic-towing .note-label"))
      == ["Observed on Bothnia Skua, IMO 9176955. 2. Bothnia Tern: borrowed"]
    expect tab.attribute(css("#topic-towing .note-label a"), "href") == "/ships/{fleet.skua}"
  })
}

test "a convoy's only ship can't be taken out, and Escape asks before it forgets that she was" {
  play(() => {
    fleet = sample_fleet()
    tab = fleet.mikko.open_tab("/convoys/{make_convoy(fleet.aino, [fleet.tanker]).id}")
    tab.click("Change the convoy")
    tab.click("Take out Kaisla, IMO 9098775")
    tab.click("Save")
    expect tab.is_visible(size_rule) and listed(fleet.aino) == ["Kemi southbound: Kaisla (Aino)"]
    tab.press("escape")
    expect tab.is_visible("Discard what you've entered?")
  })
}

test "a ship that Mikko takes out stays out when Aino reorders a screen that still has her" {
  play(() => {
    fleet = sample_fleet()
    convoy = kemi_southbound(fleet)
    (tab, hears_of_it) = (fleet.aino.open_tab("/convoys/{convoy.id}"), each(true, false))
    tab.click("Change the convoy")
    tab.set_network(:offline)
    _ = change_convoy(fleet.mikko, convoy, plan_of([fleet.tern, fleet.skua, fleet.tanker]))
    move_kaisla_to_the_front(tab)
    expect order(tab) == ["1. Kaisla", "2. Bothnia Tern", "3. Bothnia Skua", "4. Nordic Gull"]
    tab.set_network(:ok)
    if hears_of_it { wait(1m) }

    tab.click("Save")
    wait(1m)
    expect tab.has_text(css("dialog"), "this has changed since you opened it")
    expect listed(fleet.aino) == ["Kemi southbound: Bothnia Tern, Bothnia Skua, Kaisla (Mikko)"]
    expect order(tab) == ["1. Kaisla", "2. Bothnia Tern", "3. Bothnia Skua"]
    tab.click("Save")
    expect listed(fleet.aino) == ["Kemi southbound: Kaisla, Bothnia Tern, Bothnia Skua (Aino)"]
  })
}

test "when two watches add different ships at once, the second is asked which list to keep" {
  play(() => {
    fleet = sample_fleet()
    convoy = make_convoy(fleet.aino, [fleet.tern])
    tab = fleet.aino.open_tab("/convoys/{convoy.id}")
    tab.click("Change the convoy")
    for typed in ["skua", "kaisla"] { enter(tab, typed) }
    _ = change_convoy(fleet.mikko, convoy, plan_of([fleet.tern, fleet.gull, fleet.skua]))
    wait(15s)
    tab.click("Save")
    expect tab.has_text(css("dialog"), "this has changed since you opened it")
    expect lists_asked_about(tab) == [["Tern", "Skua", "Kaisla"], ["Tern", "Gull", "Skua"]]
    tab.click("Use theirs")
    tab.click("Save")
    expect saved_order(fleet) == ["Tern", "Gull", "Skua"]
  })
}

test "a convoy is made once, whatever the network does" {
  play(() => {
    fleet = sample_fleet()
    tab = new_form(fleet)
    tab.type("Name", "South")
    enter(tab, "kaisla")
    wait(1s)
    tab.set_network(each(:lost_request(1), :lost_reply(1), :repeat(5s)))
    tab.click("Make the convoy")
    wait(45s)
    expect listed(fleet.aino) == ["South: Kaisla (Aino)"] and tab.texts(css("h1")) == ["South"]
  })
}

// ## Two people's changes to the ships

const short_names = ["Tern", "Skua", "Gull", "Kaisla"]

// Aino's form for a convoy of Tern, Skua and Gull, in which she has added Kaisla last.
fn adding_kaisla(fleet: Fleet, name: Str = "Kemi southbound") -> (BrowserTab, Convoy) {
  convoy = make_convoy(fleet.aino, [fleet.tern, fleet.skua, fleet.gull], name)
  tab = fleet.aino.open_tab("/convoys/{convoy.id}")
  tab.click("Change the convoy")
  enter(tab, "kaisla")
  (tab, convoy)
}

// `ships` has their short names.
fn mikko_saves(
  fleet: Fleet,
  convoy: Convoy,
  ships: [Text],
  name: Str = "Kemi southbound",
) -> Convoy {
  ids: List<Text> = [fleet.tern, fleet.skua, fleet.gull, fleet.tanker]
  plan = plan_of(ships.map(ship => copy ids[short_names.find(ship) else never]), name)
  change_convoy(fleet.mikko, convoy, plan)
}

// If the link was down, the page only learns of the other change when this is refused.
fn save(tab: BrowserTab) {
  tab.click("Save")
  tab.set_network(:ok)
  wait(10s)
}

fn shortened(titles: [Text]) -> List<Text> {
  titles.map(title => Text(short_names.first_where(it => title.contains(it)) else title))
}

fn saved_order(fleet: Fleet) -> List<Text> {
  shortened(fleet.aino.send(Server.convoys.list())[0].ship_names)
}

// Her list and then theirs, if she's being asked which to keep.
fn lists_asked_about(tab: BrowserTab) -> List<List<Text>> {
  if not tab.is_visible("Keep mine") { return [] }
  ["Your list", "Their list"].map(name => shortened(tab.texts(css("[aria-label='{name}'] li"))))
}

test "if both add or move a ship, she's shown both lists, and nothing is saved until she chooses" {
  set_time_limit(120s)
  play(() => {
    fleet = sample_fleet()
    (tab, convoy) = adding_kaisla(fleet)
    if each(false, true) { tab.set_network(:offline) }
    his: List<Text> =
      each(["Gull", "Tern", "Skua"], ["Kaisla", "Tern", "Skua", "Gull"], ["Skua", "Tern"])
    hers: List<Text> = ["Tern", "Skua", "Gull", "Kaisla"]
    _ = mikko_saves(fleet, convoy, his)
    for _ in 0..2 {
      save(tab)
      expect lists_asked_about(tab) == [copy hers, copy his] and saved_order(fleet) == his
    }

    tab.click("Keep mine")
    save(tab)
    expect saved_order(fleet) == hers
  })
}

test "she can take his list, and add her ship to it again" {
  play(() => {
    fleet = sample_fleet()
    (tab, convoy) = adding_kaisla(fleet)
    _ = mikko_saves(fleet, convoy, ["Gull", "Tern", "Skua"])
    save(tab)
    tab.click("Use theirs")
    enter(tab, "kaisla")
    save(tab)
    expect saved_order(fleet) == ["Gull", "Tern", "Skua", "Kaisla"]
  })
}

test "if he only took a ship out, or made her list, she's stopped once and isn't asked" {
  play(() => {
    fleet = sample_fleet()
    (tab, convoy) = adding_kaisla(fleet)
    if each(false, true) { tab.set_network(:offline) }
    his: List<Text> = each(["Tern", "Skua"], ["Tern", "Skua", "Gull", "Kaisla"])
    both = if his.has("Kaisla") { copy his } else { his + ["Kaisla"] }
    _ = mikko_saves(fleet, convoy, his)
    save(tab)
    expect tab.has_text(css("dialog"), "this has changed since you")
    expect shortened(order(tab)) == both and lists_asked_about(tab).is_empty()
    expect saved_order(fleet) == his
    save(tab)
    expect saved_order(fleet) == both and tab.count(css("dialog")) == 0
  })
}

test "the question follows what he saves next, and she's asked again if that's after she chose" {
  play(() => {
    fleet = sample_fleet()
    (tab, first) = adding_kaisla(fleet)
    hers: List<Text> = ["Tern", "Skua", "Gull", "Kaisla"]
    second = mikko_saves(fleet, first, ["Gull", "Tern", "Skua"])
    save(tab)
    third = mikko_saves(fleet, second, ["Gull", "Tern"])
    save(tab)
    expect lists_asked_about(tab) == [copy hers, ["Gull", "Tern"]]
    tab.click("Keep mine")
    _ = mikko_saves(fleet, third, ["Tern", "Gull"])
    save(tab)
    expect lists_asked_about(tab) == [hers, ["Tern", "Gull"]]
    expect saved_order(fleet) == ["Tern", "Gull"]
  })
}

test "the question goes if he then puts the order back, and only takes a ship out" {
  play(() => {
    fleet = sample_fleet()
    (tab, first) = adding_kaisla(fleet)
    second = mikko_saves(fleet, first, ["Gull", "Tern", "Skua"])
    save(tab)
    _ = mikko_saves(fleet, second, ["Tern", "Skua"])
    if each(false, true) { wait(5s) }
    save(tab)
    expect shortened(order(tab)) == ["Tern", "Skua", "Kaisla"] and lists_asked_about(tab).is_empty()
    expect saved_order(fleet) == ["Tern", "Skua"]
    save(tab)
    expect saved_order(fleet) == ["Tern", "Skua", "Kaisla"]
  })
}

test "a new name comes in beside the ships, and is asked about if both gave one" {
  play(() => {
    fleet = sample_fleet()
    (tab, convoy) = adding_kaisla(fleet)
    (both_rename, is_offline) = (each(false, true), each(false, true))
    if is_offline { tab.set_network(:offline) }
    if both_rename { tab.type("Name", "Raahe") }
    _ = mikko_saves(fleet, convoy, ["Tern", "Skua"], name: "Oulu")
    if not is_offline { wait(5s) }
    save(tab)
    expect tab.has_text(css("dialog"), "The name has changed too.")
    expect tab.value("Name") == if both_rename { "Raahe" } else { "Oulu" }
    if both_rename {
      save(tab)
      expect listed(fleet.aino) == ["Oulu: Bothnia Tern, Bothnia Skua (Mikko)"]
      tab.click("Use theirs")
    }

    save(tab)
    expect listed(fleet.aino) == ["Oulu: Bothnia Tern, Bothnia Skua, Kaisla (Aino)"]
  })
}

test "if both change the name and the list, nothing is saved until she has answered for each" {
  play(() => {
    fleet = sample_fleet()
    (tab, convoy) = adding_kaisla(fleet, name: "South")
    tab.type("Name", "Raahe")
    _ = mikko_saves(fleet, convoy, ["Gull", "Tern", "Skua"], name: "Oulu")
    save(tab)
    expect tab.count(css("dialog button", text: "Keep mine")) == 2
    expect lists_asked_about(tab) == [["Tern", "Skua", "Gull", "Kaisla"], ["Gull", "Tern", "Skua"]]

    tab.click(css(".order-clash button", text: "Keep mine"))
    save(tab)
    expect listed(fleet.aino) == ["Oulu: Nordic Gull, Bothnia Tern, Bothnia Skua (Mikko)"]
    tab.click("Use theirs")
    save(tab)
    expect listed(fleet.aino) == ["Oulu: Bothnia Tern, Bothnia Skua, Nordic Gull, Kaisla (Aino)"]
  })
}

test "on a phone, two lists of 12 of the longest names are shown in full" {
  play(() => {
    fleet = sample_fleet()
    names = List.filled_by(12, number => "{number + 10}".pad_end(60, fill: 'W'))
    ids = names.map(name => add_ship(fleet.aino, name))
    convoy = make_convoy(fleet.aino, ids[1..])
    tab = fleet.aino.open_tab("/convoys/{convoy.id}")
    tab.resize(390, 800)
    tab.click("Change the convoy")
    enter(tab, "10WWW")
    _ = change_convoy(fleet.mikko, convoy, plan_of(ids))
    save(tab)
    expect lists_asked_about(tab).map(list => list.map(title => Text(title.cut(',').0)))
      == [names[1..] + names[..1], copy names]
    expect not tab.overflows_horizontally(css("dialog"))
    expect 0.0 < tab.bounding_box("Keep mine").y < 750.0
  })
}

// Each number takes that ship out, or else adds her last. Any order can be reached in that way.
type ShipNumber = Int where 0 <= it < 4
type Changes = List<ShipNumber> where it.size <= 4
type Saves = List<Changes> where 1 <= it.size <= 2
data Round { by_aino: Changes, by_mikko: Saves, keeps_hers: Bool, is_offline: Bool }
type Rounds = List<Round> where 1 <= it.size <= 3

// It never takes out the last ship.
fn changed(take ships: List<Text>, changes: [ShipNumber]) -> List<Text> {
  for number in changes {
    ship = short_names[number]
    if not ships.has(ship) {
      ships.push(ship)
    } else if ships.size > 1 {
      ships.retain(it => it != ship)
    }
  }

  ships
}

fn added_or_moved(was: [Text], now: [Text]) -> Bool {
  places = now.map(ship => was.find(ship) else -1)
  places.has(-1) or places != places.sorted()
}

fn change_in_form(tab: BrowserTab, changes: [ShipNumber]) {
  for number in changes {
    ships = shortened(order(tab))
    if ships.find(short_names[number]) is some(at) {
      if ships.size > 1 {
        tab.press_in(css("dialog li:nth-child({at + 1}) .ghost"), "enter")
      }
    } else {
      enter(tab, short_names[number])
    }
  }
}

test "however two people change a convoy's ships, she saves no blend, and loses none of his unseen" (
  rounds: Rounds,
) {
  set_time_limit(120s)
  play(() => {
    fleet = sample_fleet()
    var convoy = make_convoy(fleet.aino, [fleet.tern, fleet.skua, fleet.gull])
    tab = fleet.aino.open_tab("/convoys/{convoy.id}")
    tab.click("Change the convoy")
    tab.type("Name", "Oulu southbound")
    var his = saved_order(fleet), hers = saved_order(fleet)
    for round in rounds {
      if changed(his, round.by_mikko.flat_map(it => it)) == his { continue }
      var was = copy his
      change_in_form(tab, round.by_aino)
      hers = changed(hers, round.by_aino)
      if round.is_offline { tab.set_network(:offline) }
      for changes in round.by_mikko {
        his = changed(his, changes)
        convoy = mikko_saves(fleet, convoy, his)
        wait(1s)

        // Once she has just what's saved, her form follows it.
        if not round.is_offline and (hers == was or hers == his) { (was, hers) = (his, his) }
      }

      save(tab)
      expect saved_order(fleet) == his
      if added_or_moved(was, hers) and added_or_moved(was, his) and hers != his {
        expect lists_asked_about(tab) == [copy hers, copy his]
        tab.click(if round.keeps_hers { "Keep mine" } else { "Use theirs" })
        if not round.keeps_hers { hers = his }
      } else {
        expect lists_asked_about(tab).is_empty()
        taken_out = was.filter(ship => not hers.has(ship) or not his.has(ship))
        hers =
          (if added_or_moved(was, hers) { hers } else { his }).filter(it => not taken_out.has(it))
      }

      expect shortened(order(tab)) == hers
      if hers.is_empty() { break }
    }

    save(tab)
    expect saved_order(fleet) == if hers.is_empty() { his } else { hers }
  })
}
