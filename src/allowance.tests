import calls { Seen }
import tasks
import test_tabs { css }
import server/scenarios { TestClient, kill, start, wait }
import ./convoys
import ./main { play }
import ./notes
import ./scene_people { new_officer, signed_in }
import ./scene_records {
  add_ship, change_convoy, make_convoy, observation, plan_of, section_of, write_note,
}

with scenarios

const refusal =
  "You've added as many notes, ships and convoys as one officer may in a day. Go on tomorrow."

// Adds a ship, notes on her, another ship, and so on, to `total` records. Returns the last ship.
fn add_records(member: TestClient, total: Int, notes_per_ship: Int) -> Text {
  var ship = ""
  for number in 0..total {
    if number % (notes_per_ship + 1) == 0 {
      ship = add_ship(member, "Ship {number}")
    } else {
      _ = write_note(member, ship, "Tows well.")
    }
  }

  ship
}

// With six notes to a ship, this is a day on which over 40 ships are added and fully noted.
test "an officer adds 300 notes and ships in a Finnish day, in any mix, and no more" {
  set_time_limit(2m)
  play(() => {
    (ann, bo) = (new_officer("ann"), new_officer("bo"))
    ship = add_records(ann, 300, notes_per_ship: each(0, 6, 299))
    kill()
    start([])

    // The scene began at 11:00 in Finland.
    wait(12h + 50m)
    expect write_note(ann, ship, "One more.") fails e and e.message == refusal
    expect add_ship(ann, "Auk") fails e and e.message == refusal
    expect write_note(bo, ship, "One more.") succeeds
    wait(10m)
    expect write_note(ann, ship, "One more.") succeeds and add_ship(ann, "Auk") succeeds
  })
}

test "an officer at the limit is told why, and can still correct and withdraw" with test_tabs {
  set_time_limit(2m)
  play(() => {
    ann = new_officer("ann")
    ship = add_records(ann, 300, notes_per_ship: 1)
    tab = ann.open_tab("/ships/{ship}")
    tab.click("Correct the note of Feb 1, 2027 on Towing")
    tab.type("What you saw", "Tows badly.")
    tab.click("Save the correction")
    expect tab.texts(css(".note-text")) == ["Tows badly."]
    tab.click("Withdraw the note of Feb 1, 2027 on Towing")
    tab.click(css("dialog button", text: "Withdraw"))
    expect section_of(ann, ship).own.is_empty()

    tab.click("Add a note on Towing")
    tab.type("What you saw", "One more.")
    tab.click("Save the note")
    expect tab.is_visible(refusal) and tab.value("What you saw") == "One more."
  })
}

test "making a convoy counts as a note does, and an officer at the limit can change or end one" {
  set_time_limit(2m)
  play(() => {
    ann = new_officer("ann")
    (ship, is_last) = (add_records(ann, 298, notes_per_ship: 299), each(true, false))
    if is_last { _ = write_note(ann, ship, "Tows well.") }
    convoy = make_convoy(ann, [ship])
    renamed = change_convoy(ann, convoy, plan_of([ship], "Renamed"))
    if not is_last { _ = write_note(ann, ship, "Tows well.") }
    expect make_convoy(ann, [ship]) fails e and e.message == refusal
    expect write_note(ann, ship, "One more.") fails e and e.message == refusal

    ann.send(Server.convoys.end(Seen.of(change_convoy(ann, renamed, convoy.plan))))
    expect make_convoy(ann, [ship]) fails e and e.message == refusal
  })
}

test "three devices go for an officer's last note of the day at once, and one gets it" {
  set_time_limit(2m)
  play(() => {
    ann = new_officer("ann")
    writing = Server.notes.write(add_records(ann, 299, notes_per_ship: 6), observation("Last."))
    replies = tasks.map_index(3, _ => ann.post_call(writing))
    expect replies.map(reply => reply.status()).sorted() == [200, 409, 409]
  })
}

test "an editor has no daily limit, so that old records can be entered" {
  set_time_limit(2m)
  play(() => {
    expect add_records(signed_in("editor"), 310, notes_per_ship: 6) succeeds
  })
}
