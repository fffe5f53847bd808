import test_tabs { css }
import server/scenarios { anonymous }
import ./main { play }
import ./sample_fleet { sample_fleet }
import ./scene_people { new_officer }
import ./scene_records { add_ship, write_note }

with scenarios, test_tabs

test "an officer sees which of their notes are history, and who borrows the rest" {
  play(() => {
    tab = sample_fleet().aino.open_tab("/")
    tab.click("Latest notes")
    expect tab.count(css(".note")) == 11
    tab.click("Mine")
    expect tab.texts(css(".note-subject")) == [
      "Bothnia Tern Steering Borrowed by Bothnia Skua and Nordic Gull",
      "Bothnia Skua Deck fittings Borrowed by Nordic Gull",
      "Bothnia Tern Deck fittings",
      "Bothnia Skua Engine response Borrowed by Nordic Gull",
      "Bothnia Tern Engine response",
      "Bothnia Skua Towing Borrowed by Bothnia Tern",
    ]
    expect tab.texts(css(".past .note-subject"))
      == ["Bothnia Tern Deck fittings", "Bothnia Tern Engine response"]
    expect tab.count(css(".past .note-label")) == 2
  })
}

test "older notes go on from where the newest end, across ships" {
  play(() => {
    ann = new_officer("ann")
    ships = [add_ship(ann, "Tern"), add_ship(ann, "Skua")]
    for number in 1..=22 { _ = write_note(ann, ships[number % 2], "{number}") }
    tab = ann.open_tab("/notes?mine={each(false, true)}")
    shown = tab.texts(css(".note-text"))
    expect shown.size == 20 and shown[0] == "22" and shown[19] == "3"
    tab.click("Older notes")
    expect tab.texts(css(".note-text")) == ["2", "1"] and not tab.is_visible("Older notes")
  })
}

test "the latest notes start empty, and a visitor can't read them" {
  play(() => {
    expect new_officer("ann").open_tab("/notes").is_visible("There are no notes here yet.")
    expect anonymous().send(Server.logbook.latest(false, none)) fails e and e.kind is :signed_out
  })
}
