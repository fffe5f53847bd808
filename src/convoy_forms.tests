// The forms that make and change a convoy, through the page.
import test_tabs { BrowserTab, css }
import server/scenarios { wait }
import ./main { play }
import ./sample_fleet {
  Fleet, give_gull_former_names, kemi_southbound, sample_fleet, searches_for_gull,
}
import ./scene_pages { enter_ship, move_kaisla_to_the_front, order_in_form, search_for_ship }
import ./scene_records { add_ship, listed, make_convoy }

with scenarios, test_tabs

const size_rule = "A convoy has 1 to 12 ships, none twice."

fn new_form(fleet: Fleet) -> BrowserTab {
  tab = fleet.aino.open_tab("/convoys")
  tab.click("New convoy")
  tab
}

test "an officer makes a convoy by Enter, by the arrows or by a click" {
  play(() => {
    fleet = sample_fleet()
    tab = new_form(fleet)
    tab.type("Name", "Kemi southbound")
    enter_ship(tab, "tern")
    search_for_ship(tab, "bothnia")
    expect tab.texts(css("[role=option]")) == [
      "Bothnia Skua, IMO 9176955",
      "Bothnia Tern, IMO 9416408 · already added",
      "Nordic Gull, IMO 9725134",
    ]
    tab.press_in("Add a ship", "arrowdown")
    tab.press_in("Add a ship", "enter")
    search_for_ship(tab, "6000")
    tab.click("Nordic Gull, IMO 9725134")
    enter_ship(tab, "IMO 9098775")
    expect order_in_form(tab)
      == ["1. Bothnia Tern", "2. Bothnia Skua", "3. Nordic Gull", "4. Kaisla"]
    expect listed(fleet.aino).is_empty()

    tab.click("Make the convoy")
    expect tab.texts(css("h1")) == ["Kemi southbound"] and tab.count(css(".caution")) == 3
    expect listed(fleet.aino)
      == ["Kemi southbound: Bothnia Tern, Bothnia Skua, Nordic Gull, Kaisla (Aino)"]
  })
}

test "Enter adds a ship only where it would open her in the register" {
  set_time_limit(120s)
  play(() => {
    fleet = sample_fleet()
    give_gull_former_names(fleet)
    tab = new_form(fleet)
    for (typed, adds) in searches_for_gull {
      search_for_ship(tab, typed)
      expect tab.texts(css("[role=option]"))
        == ["Nordic Gull, IMO 9725134 · ex Bothnia Star, Polar Wind"]
      tab.press_in("Add a ship", "enter")
      expect order_in_form(tab).size == if adds { 1 } else { 0 }
      expect tab.count(css("[role=option]")) == if adds { 0 } else { 1 }
      if adds { tab.click("Take out Nordic Gull, IMO 9725134") }
    }
  })
}

test "Enter doesn't add a ship twice, or the last of several matches, or an earlier search's" {
  play(() => {
    fleet = sample_fleet()
    _ = add_ship(fleet.aino, "Arctic Tern")
    tab = new_form(fleet)
    tab.type("Name", "South")
    for typed in ["bothnia tern", "bothnia tern", "tern", ""] { enter_ship(tab, typed) }
    search_for_ship(tab, "skua")
    tab.set_network(:offline)
    enter_ship(tab, "kaisla")
    tab.set_network(:ok)
    wait(1m)
    expect order_in_form(tab) == ["1. Bothnia Tern"]

    // Nor is the convoy made without a ship whose name is still in the field.
    tab.press("escape")
    tab.click("Make the convoy")
    expect tab.is_visible("Choose a ship from the list, or clear this.")
    expect listed(fleet.aino).is_empty()
  })
}

test "a search lists the first 25 ships or says that none matches, and Enter then adds none" {
  play(() => {
    fleet = sample_fleet()
    names = List.filled_by(30, at => Text("Ship {(at + 1).zero_pad(2)}"))
    for name in names { _ = add_ship(fleet.aino, name) }
    tab = new_form(fleet)
    enter_ship(tab, "ship")
    expect tab.texts(css("[role=option]")).map(row => Text(row.cut(',').0)) == names[..25]
    expect tab.is_visible("The first 25 of 30. Type more to see others.")
      and order_in_form(tab).is_empty()
    enter_ship(tab, "zzz")
    expect tab.is_visible("No ship in the register matches.") and order_in_form(tab).is_empty()
  })
}

test "Enter doesn't add a ship because the pointer is over her" {
  play(() => {
    tab = new_form(sample_fleet())
    search_for_ship(tab, "Bothnia Gull")
    tab.hover("Nordic Gull, IMO 9725134")
    tab.press("enter")
    expect order_in_form(tab).is_empty()
  })
}

test "the form says why it refuses a name, no ships or 13, and keeps what was entered" {
  set_time_limit(120s)
  play(() => {
    fleet = sample_fleet()
    tab = new_form(fleet)
    tab.type("Name", "a".repeat(61))
    tab.click("Make the convoy")
    expect tab.is_visible("Enter a name of up to 60 characters.") and tab.is_visible(size_rule)

    for letter in "ABCDEFGHIJKLM".chars {
      _ = add_ship(fleet.aino, "Ship-{letter}")
      enter_ship(tab, "Ship-{letter}")
    }

    expect not tab.is_visible(size_rule)
    tab.type("Name", "\u{2800}")
    tab.click("Make the convoy")
    expect tab.is_visible(size_rule)
    tab.click(css("dialog li:last-child button.ghost"))
    tab.click("Make the convoy")
    expect tab.is_visible("That name shows as nothing. Type another.")
      and order_in_form(tab).size == 12

    tab.type("Name", "South")
    tab.click("Make the convoy")
    expect tab.count(css("tbody tr")) == 12
  })
}

test "the next watch renames a convoy, takes a ship out and moves another to the front" {
  play(() => {
    fleet = sample_fleet()
    tab = fleet.mikko.open_tab("/convoys/{kemi_southbound(fleet).id}")
    tab.click("Change the convoy")
    tab.type("Name", "Oulu southbound")
    move_kaisla_to_the_front(tab)
    tab.click("Take out Bothnia Skua, IMO 9176955")
    tab.click("Save")
    expect listed(fleet.aino) == ["Oulu southbound: Kaisla, Bothnia Tern, Nordic Gull (Mikko)"]
    expect tab.count(css(".caution")) == 3
    expect tab.texts(css("#topic-towing .note-label"))
      == ["Observed on Bothnia Skua, IMO 9176955. 2. Bothnia Tern: borrowed"]
    expect tab.attribute(css("#topic-towing .note-label a"), "href") == "/ships/{fleet.skua}"
  })
}

test "a convoy's only ship can't be taken out, and Escape asks before it forgets that she was" {
  play(() => {
    fleet = sample_fleet()
    tab = fleet.mikko.open_tab("/convoys/{make_convoy(fleet.aino, [fleet.tanker]).id}")
    tab.click("Change the convoy")
    tab.click("Take out Kaisla, IMO 9098775")
    tab.click("Save")
    expect tab.is_visible(size_rule) and listed(fleet.aino) == ["Kemi southbound: Kaisla (Aino)"]
    tab.press("escape")
    expect tab.is_visible("Discard what you've entered?")
  })
}

test "a convoy is made once, whatever the network does" {
  play(() => {
    fleet = sample_fleet()
    tab = new_form(fleet)
    tab.type("Name", "South")
    enter_ship(tab, "kaisla")
    wait(1s)
    tab.set_network(each(:lost_request(1), :lost_reply(1), :repeat(5s)))
    tab.click("Make the convoy")
    wait(45s)
    expect listed(fleet.aino) == ["South: Kaisla (Aino)"] and tab.texts(css("h1")) == ["South"]
  })
}
