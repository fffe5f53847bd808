// Two people changing one convoy's ships, as site/src/order_clash.stet settles it.
import test_tabs { BrowserTab, css }
import server/scenarios { wait }
import ./convoys { Convoy }
import ./main { play }
import ./sample_fleet { Fleet, kemi_southbound, sample_fleet }
import ./scene_pages { enter_ship, move_kaisla_to_the_front, order_in_form, save }
import ./scene_records { add_ship, change_convoy, listed, make_convoy, plan_of }

with scenarios, test_tabs

const short_names = ["Tern", "Skua", "Gull", "Kaisla"]

// Aino's form for a convoy of Tern, Skua and Gull, in which she has added Kaisla last.
fn adding_kaisla(fleet: Fleet, name: Str = "Kemi southbound") -> (BrowserTab, Convoy) {
  convoy = make_convoy(fleet.aino, [fleet.tern, fleet.skua, fleet.gull], name)
  tab = fleet.aino.open_tab("/convoys/{convoy.id}")
  tab.click("Change the convoy")
  enter_ship(tab, "kaisla")
  (tab, convoy)
}

// `ships` has their short names.
fn mikko_saves(
  fleet: Fleet,
  convoy: Convoy,
  ships: [Text],
  name: Str = "Kemi southbound",
) -> Convoy {
  ids: List<Text> = [fleet.tern, fleet.skua, fleet.gull, fleet.tanker]
  plan = plan_of(ships.map(ship => copy ids[short_names.find(ship) else never]), name)
  change_convoy(fleet.mikko, convoy, plan)
}

fn shortened(titles: [Text]) -> List<Text> {
  titles.map(title => Text(short_names.first_where(it => title.contains(it)) else title))
}

fn saved_order(fleet: Fleet) -> List<Text> {
  shortened(fleet.aino.send(Server.convoys.list())[0].ship_names)
}

// Her list and then theirs, if she's being asked which to keep.
fn lists_asked_about(tab: BrowserTab) -> List<List<Text>> {
  if not tab.is_visible("Keep mine") { return [] }
  ["Your list", "Their list"].map(name => shortened(tab.texts(css("[aria-label='{name}'] li"))))
}

test "a ship that Mikko takes out stays out when Aino reorders a screen that still has her" {
  play(() => {
    fleet = sample_fleet()
    convoy = kemi_southbound(fleet)
    (tab, hears_of_it) = (fleet.aino.open_tab("/convoys/{convoy.id}"), each(true, false))
    tab.click("Change the convoy")
    tab.set_network(:offline)
    _ = change_convoy(fleet.mikko, convoy, plan_of([fleet.tern, fleet.skua, fleet.tanker]))
    move_kaisla_to_the_front(tab)
    expect order_in_form(tab)
      == ["1. Kaisla", "2. Bothnia Tern", "3. Bothnia Skua", "4. Nordic Gull"]
    tab.set_network(:ok)
    if hears_of_it { wait(1m) }

    tab.click("Save")
    wait(1m)
    expect tab.has_text(css("dialog"), "this has changed since you opened it")
    expect listed(fleet.aino) == ["Kemi southbound: Bothnia Tern, Bothnia Skua, Kaisla (Mikko)"]
    expect order_in_form(tab) == ["1. Kaisla", "2. Bothnia Tern", "3. Bothnia Skua"]
    tab.click("Save")
    expect listed(fleet.aino) == ["Kemi southbound: Kaisla, Bothnia Tern, Bothnia Skua (Aino)"]
  })
}

test "when two watches add different ships at once, the second is asked which list to keep" {
  play(() => {
    fleet = sample_fleet()
    convoy = make_convoy(fleet.aino, [fleet.tern])
    tab = fleet.aino.open_tab("/convoys/{convoy.id}")
    tab.click("Change the convoy")
    for typed in ["skua", "kaisla"] { enter_ship(tab, typed) }
    _ = change_convoy(fleet.mikko, convoy, plan_of([fleet.tern, fleet.gull, fleet.skua]))
    wait(15s)
    tab.click("Save")
    expect tab.has_text(css("dialog"), "this has changed since you opened it")
    expect lists_asked_about(tab) == [["Tern", "Skua", "Kaisla"], ["Tern", "Gull", "Skua"]]
    tab.click("Use theirs")
    tab.click("Save")
    expect saved_order(fleet) == ["Tern", "Gull", "Skua"]
  })
}

test "if both add or move a ship, she's shown both lists, and nothing is saved until she chooses" {
  set_time_limit(120s)
  play(() => {
    fleet = sample_fleet()
    (tab, convoy) = adding_kaisla(fleet)
    if each(false, true) { tab.set_network(:offline) }
    his: List<Text> =
      each(["Gull", "Tern", "Skua"], ["Kaisla", "Tern", "Skua", "Gull"], ["Skua", "Tern"])
    hers: List<Text> = ["Tern", "Skua", "Gull", "Kaisla"]
    _ = mikko_saves(fleet, convoy, his)
    for _ in 0..2 {
      save(tab)
      expect lists_asked_about(tab) == [copy hers, copy his] and saved_order(fleet) == his
    }

    tab.click("Keep mine")
    save(tab)
    expect saved_order(fleet) == hers
  })
}

test "she can take his list, and add her ship to it again" {
  play(() => {
    fleet = sample_fleet()
    (tab, convoy) = adding_kaisla(fleet)
    _ = mikko_saves(fleet, convoy, ["Gull", "Tern", "Skua"])
    save(tab)
    tab.click("Use theirs")
    enter_ship(tab, "kaisla")
    save(tab)
    expect saved_order(fleet) == ["Gull", "Tern", "Skua", "Kaisla"]
  })
}

test "if he only took a ship out, or made her list, she's stopped once and isn't asked" {
  play(() => {
    fleet = sample_fleet()
    (tab, convoy) = adding_kaisla(fleet)
    if each(false, true) { tab.set_network(:offline) }
    his: List<Text> = each(["Tern", "Skua"], ["Tern", "Skua", "Gull", "Kaisla"])
    both = if his.has("Kaisla") { copy his } else { his + ["Kaisla"] }
    _ = mikko_saves(fleet, convoy, his)
    save(tab)
    expect tab.has_text(css("dialog"), "this has changed since you")
    expect shortened(order_in_form(tab)) == both and lists_asked_about(tab).is_empty()
    expect saved_order(fleet) == his
    save(tab)
    expect saved_order(fleet) == both and tab.count(css("dialog")) == 0
  })
}

test "the question follows what he saves next, and she's asked again if that's after she chose" {
  play(() => {
    fleet = sample_fleet()
    (tab, first) = adding_kaisla(fleet)
    hers: List<Text> = ["Tern", "Skua", "Gull", "Kaisla"]
    second = mikko_saves(fleet, first, ["Gull", "Tern", "Skua"])
    save(tab)
    third = mikko_saves(fleet, second, ["Gull", "Tern"])
    save(tab)
    expect lists_asked_about(tab) == [copy hers, ["Gull", "Tern"]]
    tab.click("Keep mine")
    _ = mikko_saves(fleet, third, ["Tern", "Gull"])
    save(tab)
    expect lists_asked_about(tab) == [hers, ["Tern", "Gull"]]
    expect saved_order(fleet) == ["Tern", "Gull"]
  })
}

test "the question goes if he then puts the order back, and only takes a ship out" {
  play(() => {
    fleet = sample_fleet()
    (tab, first) = adding_kaisla(fleet)
    second = mikko_saves(fleet, first, ["Gull", "Tern", "Skua"])
    save(tab)
    _ = mikko_saves(fleet, second, ["Tern", "Skua"])
    if each(false, true) { wait(5s) }
    save(tab)
    expect shortened(order_in_form(tab)) == ["Tern", "Skua", "Kaisla"]
      and lists_asked_about(tab).is_empty()
    expect saved_order(fleet) == ["Tern", "Skua"]
    save(tab)
    expect saved_order(fleet) == ["Tern", "Skua", "Kaisla"]
  })
}

test "a new name comes in beside the ships, and is asked about if both gave one" {
  play(() => {
    fleet = sample_fleet()
    (tab, convoy) = adding_kaisla(fleet)
    (both_rename, is_offline) = (each(false, true), each(false, true))
    if is_offline { tab.set_network(:offline) }
    if both_rename { tab.type("Name", "Raahe") }
    _ = mikko_saves(fleet, convoy, ["Tern", "Skua"], name: "Oulu")
    if not is_offline { wait(5s) }
    save(tab)
    expect tab.has_text(css("dialog"), "The name has changed too.")
    expect tab.value("Name") == if both_rename { "Raahe" } else { "Oulu" }
    if both_rename {
      save(tab)
      expect listed(fleet.aino) == ["Oulu: Bothnia Tern, Bothnia Skua (Mikko)"]
      tab.click("Use theirs")
    }

    save(tab)
    expect listed(fleet.aino) == ["Oulu: Bothnia Tern, Bothnia Skua, Kaisla (Aino)"]
  })
}

test "if both change the name and the list, nothing is saved until she has answered for each" {
  play(() => {
    fleet = sample_fleet()
    (tab, convoy) = adding_kaisla(fleet, name: "South")
    tab.type("Name", "Raahe")
    _ = mikko_saves(fleet, convoy, ["Gull", "Tern", "Skua"], name: "Oulu")
    save(tab)
    expect tab.count(css("dialog button", text: "Keep mine")) == 2
    expect lists_asked_about(tab) == [["Tern", "Skua", "Gull", "Kaisla"], ["Gull", "Tern", "Skua"]]

    tab.click(css(".order-clash button", text: "Keep mine"))
    save(tab)
    expect listed(fleet.aino) == ["Oulu: Nordic Gull, Bothnia Tern, Bothnia Skua (Mikko)"]
    tab.click("Use theirs")
    save(tab)
    expect listed(fleet.aino) == ["Oulu: Bothnia Tern, Bothnia Skua, Nordic Gull, Kaisla (Aino)"]
  })
}

test "on a phone, two lists of 12 of the longest names are shown in full" {
  play(() => {
    fleet = sample_fleet()
    names = List.filled_by(12, number => "{number + 10}".pad_end(60, fill: 'W'))
    ids = names.map(name => add_ship(fleet.aino, name))
    convoy = make_convoy(fleet.aino, ids[1..])
    tab = fleet.aino.open_tab("/convoys/{convoy.id}")
    tab.resize(390, 800)
    tab.click("Change the convoy")
    enter_ship(tab, "10WWW")
    _ = change_convoy(fleet.mikko, convoy, plan_of(ids))
    save(tab)
    expect lists_asked_about(tab).map(list => list.map(title => Text(title.cut(',').0)))
      == [names[1..] + names[..1], copy names]
    expect not tab.overflows_horizontally(css("dialog"))
    expect 0.0 < tab.bounding_box("Keep mine").y < 750.0
  })
}

// ## Any changes, over several rounds

// Each number takes that ship out, or else adds her last. Any order can be reached in that way.
type ShipNumber = Int where 0 <= it < 4
type Changes = List<ShipNumber> where it.size <= 4
type Saves = List<Changes> where 1 <= it.size <= 2
data Round { by_aino: Changes, by_mikko: Saves, keeps_hers: Bool, is_offline: Bool }
type Rounds = List<Round> where 1 <= it.size <= 3

// It never takes out the last ship.
fn changed(take ships: List<Text>, changes: [ShipNumber]) -> List<Text> {
  for number in changes {
    ship = short_names[number]
    if not ships.has(ship) {
      ships.push(ship)
    } else if ships.size > 1 {
      ships.retain(it => it != ship)
    }
  }

  ships
}

fn added_or_moved(was: [Text], now: [Text]) -> Bool {
  places = now.map(ship => was.find(ship) else -1)
  places.has(-1) or places != places.sorted()
}

fn change_in_form(tab: BrowserTab, changes: [ShipNumber]) {
  for number in changes {
    ships = shortened(order_in_form(tab))
    if ships.find(short_names[number]) is some(at) {
      if ships.size > 1 {
        tab.press_in(css("dialog li:nth-child({at + 1}) .ghost"), "enter")
      }
    } else {
      enter_ship(tab, short_names[number])
    }
  }
}

test "however two people change a convoy's ships, she saves no blend, and loses none of his unseen" (
  rounds: Rounds,
) {
  set_time_limit(120s)
  play(() => {
    fleet = sample_fleet()
    var convoy = make_convoy(fleet.aino, [fleet.tern, fleet.skua, fleet.gull])
    tab = fleet.aino.open_tab("/convoys/{convoy.id}")
    tab.click("Change the convoy")
    tab.type("Name", "Oulu southbound")
    var his = saved_order(fleet), hers = saved_order(fleet)
    for round in rounds {
      if changed(his, round.by_mikko.flat_map(it => it)) == his { continue }
      var was = copy his
      change_in_form(tab, round.by_aino)
      hers = changed(hers, round.by_aino)
      if round.is_offline { tab.set_network(:offline) }
      for changes in round.by_mikko {
        his = changed(his, changes)
        convoy = mikko_saves(fleet, convoy, his)
        wait(1s)

        // Once she has just what's saved, her form follows it.
        if not round.is_offline and (hers == was or hers == his) { (was, hers) = (his, his) }
      }

      save(tab)
      expect saved_order(fleet) == his
      if added_or_moved(was, hers) and added_or_moved(was, his) and hers != his {
        expect lists_asked_about(tab) == [copy hers, copy his]
        tab.click(if round.keeps_hers { "Keep mine" } else { "Use theirs" })
        if not round.keeps_hers { hers = his }
      } else {
        expect lists_asked_about(tab).is_empty()
        taken_out = was.filter(ship => not hers.has(ship) or not his.has(ship))
        hers =
          (if added_or_moved(was, hers) { hers } else { his }).filter(it => not taken_out.has(it))
      }

      expect shortened(order_in_form(tab)) == hers
      if hers.is_empty() { break }
    }

    save(tab)
    expect saved_order(fleet) == if hers.is_empty() { his } else { hers }
  })
}
