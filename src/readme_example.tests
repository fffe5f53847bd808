// The example in README.md, step by step. Change the two together.
import test_tabs { css, role }
import server/scenarios { wait }
import ./main { play }
import ./scene_pages { sign_in_by_form }

with scenarios

test "from an empty start, a ship borrows her sister's note until she's refitted" with test_tabs {
  play(() => {
    tab = test_tabs.open_tab("/")
    sign_in_by_form(tab, "editor", "a-password")

    ships: [(Str, Str)] = [("Bothnia Tern", "9074729"), ("Bothnia Skua", "9176187")]
    for (name, imo) in ships {
      tab.click("Ships")
      tab.click("Add a ship")
      tab.type("Name", name)
      tab.type("IMO number", imo)
      tab.click("Add to the register")
      expect tab.texts(css("h1")) == [Text(name)]
    }

    tab.click("Add a note on Towing")
    tab.type("What you saw", "Her bulb fouls our stern.")
    tab.click("Save the note")

    tab.click("Sister groups")
    tab.click("New group")
    tab.type("Name of the design", "Bothnia 6000")
    tab.click("Create the group")
    for name in ["Tern", "Skua"] {
      tab.type("Add a ship that was built to this design", name)
      wait(1s)
      tab.click(css("[role=option]"))
      tab.click("Add to the group")
    }

    tab.click("Ships")
    tab.click(css("tbody tr:last-child a"))
    expect tab.texts(css("h1")) == ["Bothnia Tern"]
    expect tab.texts(css("#topic-towing .note-text")) == ["Her bulb fouls our stern."]
    expect tab.texts(css("#topic-towing .note-label"))
      == ["Borrowed from her sister Bothnia Skua, IMO 9176187, and not observed on this ship"]

    tab.click("Record a refit")
    tab.type("What was done", "New bow")
    tab.type("Last day of the work", "2026-06-01")
    tab.click(role(:checkbox, "Towing"))
    tab.click("Record the refit")
    expect tab.count(css(".note")) == 0
    expect tab.texts(css("#topic-towing .gap"))
      == ["Nothing has been noted since her refit, and her sisters' notes no longer apply."]
  })
}
