import calls { Edit }
import tasks
import test_tabs { css }
import server/scenarios { becomes_true, kill, start, wait }
import ../share/topics { Topic }
import ./borrowing { Note }
import ./briefings
import ./main { play }
import ./notes
import ./sample_fleet { Fleet, sample_fleet, set_mikko_disabled }
import ./scene_people { invited, signed_in }
import ./scene_records {
  another_ship, caution, day, record_refit, restore_note, retire_note, section_of, texts,
  write_note,
}

with scenarios

const follows = "Follows a channel well, but needs room in a bend."

// Mikko's steering caution on Tern, as it is now.
fn mikkos_caution(fleet: Fleet) -> Note {
  steering = section_of(fleet.aino, fleet.tern, :steering)
  copy (steering.own + steering.history).filter(note => note.author == "Mikko")[0]
}

fn fleet_with_it_retired() -> Fleet {
  fleet = sample_fleet()
  set_mikko_disabled(fleet, true)
  retire_note(fleet.editor, mikkos_caution(fleet))
  fleet
}

test "only an editor retires a note, only a disabled author's, and only with a reason" {
  play(() => {
    fleet = sample_fleet()
    note = mikkos_caution(fleet)
    not_a_leaver = "A note can be retired only while its author's account is disabled."
    expect retire_note(fleet.editor, note) fails e and e.message == not_a_leaver

    set_mikko_disabled(fleet, true)
    ainos = section_of(fleet.aino, fleet.tern, :steering).own[1]
    expect retire_note(fleet.editor, ainos) fails e and e.message == not_a_leaver
    expect retire_note(fleet.aino, note) fails e
      and e.message == "Only a fleet editor can retire a note."

    // A reason's type keeps the page from sending these, but not any other caller.
    call = fleet.editor.new_call(
      Server.retirements.retire(fleet.tern, note.id, Seen.of(note.observation), "WHY")
    )
    for reason in [Text(""), Text(" \u{a0}"), "ä".repeat(201)] {
      reply = fleet.editor.post(call.path, call.body.replace("WHY", reason))
      expect reply.contains("Give a reason of up to 200 characters.")
    }

    expect mikkos_caution(fleet) == note

    retire_note(fleet.editor, note, "ä".repeat(200))
    expect mikkos_caution(fleet).retirement?.reason == "ä".repeat(200)
  })
}

test "a retired note is history on its own ship alone, with its words and author, after a restart too" {
  play(() => {
    fleet = sample_fleet()
    note = mikkos_caution(fleet)
    set_mikko_disabled(fleet, true)
    wait(13h)  // It's then past midnight in Finland, but not in UTC.
    retire_note(fleet.editor, note)
    kill()
    start([])

    retirement = Retirement { editor: "Fleet editor", day: day("2027-03-02"), reason: another_ship }
    steering = section_of(fleet.aino, fleet.tern, :steering)
    expect texts(steering.own) == [follows] and steering.history == [Note { ..note, retirement }]
    for sister in [fleet.skua, fleet.gull] {
      hers = section_of(fleet.aino, sister, :steering)
      expect texts(hers.borrowed) == [follows] and hers.history.is_empty()
    }
  })
}

test "a note stays retired when its author is back and corrects it, until any editor restores it" {
  play(() => {
    fleet = fleet_with_it_retired()
    set_mikko_disabled(fleet, false)
    note = mikkos_caution(fleet)
    change = Edit.of(note.observation, Observation { ..note.observation, text: "Sheers a little." })
    _ = signed_in("mikko").send(Server.notes.correct(fleet.tern, note.id, change))
    expect texts(section_of(fleet.aino, fleet.tern, :steering).history) == ["Sheers a little."]
    expect restore_note(fleet.aino, note) fails e
      and e.message == "Only a fleet editor can restore a note."

    restore_note(each(copy fleet.editor, invited("eeva", :editor).0), note)
    for ship in [fleet.tern, fleet.skua, fleet.gull] {
      steering = section_of(fleet.aino, ship, :steering)
      expect texts(steering.own + steering.borrowed) == ["Sheers a little.", follows]
      expect steering.history.is_empty()
    }
  })
}

test "a restored note stands as if it had never been retired, even while its author is disabled" {
  play(() => {
    fleet = sample_fleet()
    reading = Server.briefings.of_ship(each(fleet.tern, fleet.skua))
    before = fleet.aino.send(reading)
    set_mikko_disabled(fleet, true)
    retire_note(fleet.editor, mikkos_caution(fleet))
    restore_note(fleet.editor, mikkos_caution(fleet))
    expect fleet.aino.send(reading) == before
  })
}

test "its author can withdraw a retired note, and an editor can neither withdraw nor correct it" {
  play(() => {
    fleet = fleet_with_it_retired()
    note = mikkos_caution(fleet)
    withdrawing = Server.notes.withdraw(fleet.tern, note.id, Seen.of(note.observation))
    correcting =
      Server.notes.correct(fleet.tern, note.id, Edit.of(note.observation, caution("No.")))
    expect fleet.editor.send(withdrawing) fails e and e.kind is :forbidden
    expect fleet.editor.send(correcting) fails e and e.kind is :forbidden

    set_mikko_disabled(fleet, false)
    signed_in("mikko").send(withdrawing)
    expect section_of(fleet.aino, fleet.tern, :steering).history.is_empty()
    expect restore_note(fleet.editor, note) fails e and e.kind is :not_found
    expect retire_note(fleet.editor, note) fails e and e.message == "That note has been withdrawn."
  })
}

test "an editor doesn't retire words, or undo a retirement, that they haven't seen" {
  play(() => {
    fleet = sample_fleet()
    first = mikkos_caution(fleet)
    change = Edit.of(first.observation, caution("Sheers a little.", :steering))
    _ = fleet.mikko.send(Server.notes.correct(fleet.tern, first.id, change))
    set_mikko_disabled(fleet, true)
    expect retire_note(fleet.editor, first) fails e and e.code == "changed_elsewhere"

    retire_note(fleet.editor, mikkos_caution(fleet))
    retired = mikkos_caution(fleet)
    restore_note(fleet.editor, retired)
    retire_note(fleet.editor, mikkos_caution(fleet), "Her rudder was jammed.")
    expect restore_note(fleet.editor, retired) fails e and e.code == "changed_elsewhere"
  })
}

test "two editors retire a note at once, and it has the name and reason of the one who isn't refused" {
  play(() => {
    (fleet, names) = (sample_fleet(), ["Fleet editor", "eeva"])
    editors = [copy fleet.editor, invited("eeva", :editor).0]
    note = mikkos_caution(fleet)
    set_mikko_disabled(fleet, true)
    simulate(only: [], () => {
      replies = tasks.map_index(2, i => {
        editors[i].post_call(
          Server.retirements.retire(fleet.tern, note.id, Seen.of(note.observation), "Reason {i}")
        )
      })

      expect replies.count(reply => reply.contains("already been retired")) == 1
      first = if replies[0].contains("already been retired") { 1 } else { 0 }
      expect mikkos_caution(fleet).retirement
        == Retirement { editor: names[first], day: day("2027-03-01"), reason: "Reason {first}" }
    })
  })
}

// ## Through the page

const retired_label = "History only, retired by Fleet editor on Mar 1, 2027: That was another ship."

test "an editor retires a note wherever it's shown, and restores it, as a colleague watches"
    with test_tabs {
  play(() => {
    fleet = sample_fleet()
    tab = fleet.editor.open_tab(
      each(Text("/ships/{fleet.tern}"), Text("/ships/{fleet.skua}"), Text("/notes"))
    )
    bridge = fleet.aino.open_tab("/ships/{fleet.gull}")
    set_mikko_disabled(fleet, true)
    wait(5s)
    tab.click("Retire the note of Mar 15, 2026 on Steering")
    tab.type("Why it's being retired", "  ")
    tab.click("Retire the note")
    expect tab.is_visible("Give a reason of up to 200 characters.")
    tab.type("Why it's being retired", another_ship)
    tab.press("escape")
    tab.click("Keep writing")
    tab.click("Retire the note")
    expect becomes_true(15s, () => bridge.texts(css("#topic-steering .note-text")) == [follows])
    expect tab.count(css("dialog")) == 0

    tab.visit("/ships/{fleet.tern}")
    tab.click("History: 1 retired note")
    expect tab.texts(css(".retired .note-label")) == [retired_label]
    tab.click("Restore the note of Mar 15, 2026 on Steering")
    tab.click(css("dialog button", text: "Restore"))
    expect tab.texts(css(".tile"))[3] == "Steering 2 own notes 1 caution"
    expect becomes_true(15s, () => bridge.count(css("#topic-steering .caution")) == 1)
  })
}

test "only an editor is offered Retire, on a leaver's notes alone, and Restore, on retired ones"
    with test_tabs {
  play(() => {
    fleet = fleet_with_it_retired()
    expect fleet.editor.open_tab("/notes").texts(css(".note button"))
      == ["Retire", "Restore", "Retire", "Retire", "Retire"]
    expect fleet.aino.open_tab("/notes")
      .texts(css(".note button"))
      .all(it => it is "Correct" | "Withdraw")
    expect fleet.aino.send(Server.retirements.my_rights()).leaver_ids.is_empty()

    set_mikko_disabled(fleet, false)
    expect fleet.editor.open_tab("/notes").texts(css(".note button")) == ["Restore"]
  })
}

test "she borrows again once her only note is retired, and no refit is blamed for it"
    with test_tabs {
  play(() => {
    fleet = sample_fleet()
    _ = write_note(fleet.mikko, fleet.tern, "Not towed.", on: "2027-03-01")
    _ = fleet.mikko.send(Server.notes.write(fleet.gull, caution("Surges.", on: "2027-03-01")))
    set_mikko_disabled(fleet, true)
    retire_note(fleet.editor, section_of(fleet.aino, fleet.tern, :towing).own[0])
    retire_note(fleet.editor, section_of(fleet.aino, fleet.tern, :engine).own[0])

    tab = fleet.aino.open_tab("/ships/{fleet.tern}")
    tab.click("History: 1 retired note")
    tab.click("History: 1 retired note and 1 note from before the refit")
    if each(false, true) { tab.set_printing(true) }
    expect tab.texts(css("#topic-towing .borrowed .byline")) == [
      "Feb 11, 2026 · Aino · Polaris · Ridged ice",
      "Jan 19, 2027 · Mikko · Polaris · Ridged ice",
    ]
    expect tab.count(css(".hidden-cautions")) == 0
    expect tab.texts(css("#topic-towing .history .note > p")) == [retired_label, "Not towed."]

    expect tab.texts(css(".tile"))[..2]
      == ["Towing 2 borrowed 1 caution", "Engine response None in use"]
    expect tab.texts(css("#topic-engine .gap, #topic-engine .note > p")) == [
      "None of her own notes is in use. Her sisters' notes haven't applied since her refit.",
      "History only, from before a refit",
      "Caution: Takes 70 seconds from full ahead to astern.",
      retired_label,
      "Goes astern within 25 seconds. Three cables is enough.",
    ]
  })
}

test "a retired caution isn't counted, and the latest notes say that nobody borrows it"
    with test_tabs {
  play(() => {
    fleet = fleet_with_it_retired()
    tab = fleet.aino.open_tab("/ships/{fleet.tern}")
    expect tab.texts(css(".tile"))[3] == "Steering 1 own note"
    expect tab.texts(css("#topic-steering summary")) == ["History: 1 retired note"]
    tab.click("Latest notes")
    expect tab.texts(css(".retired > p")) == [
      "Bothnia Tern Steering",
      retired_label,
      "Caution: Sheers to port when she meets the channel's edge.",
    ]
  })
}

test "a topic whose notes are all retired doesn't say that nothing was noted" with test_tabs {
  play(() => {
    fleet = sample_fleet()
    _ = record_refit(fleet.editor, fleet.tanker, :ice)
    (ship, topic, of_sisters) = each(
      (fleet.tanker, Topic.bridge, ""),
      (fleet.tanker, Topic.ice, ""),
      (fleet.tern, Topic.bridge, " Her sisters have none to lend."),
      (fleet.tern, Topic.ice, " Nothing is borrowed from Nordic Gull, because of a refit."),
    )
    _ = write_note(fleet.mikko, ship, "All is well.", topic)
    set_mikko_disabled(fleet, true)
    retire_note(fleet.editor, section_of(fleet.aino, ship, topic).own[0])
    expect fleet.aino.open_tab("/ships/{ship}").texts(css("#topic-{topic.name} .gap"))
      == ["None of her own notes is in use.{of_sisters}"]
  })
}

test "a retired note that's also from before a refit is called retired, in its author's form too"
    with test_tabs {
  play(() => {
    fleet = fleet_with_it_retired()
    _ = record_refit(fleet.editor, fleet.tern, :steering)
    set_mikko_disabled(fleet, false)
    tab = signed_in("mikko").open_tab("/ships/{fleet.tern}")
    tab.click("History: 1 retired note")
    expect tab.texts(css("#topic-steering .note-label")) == [retired_label]
    tab.click("Correct the note of Mar 15, 2026 on Steering")
    expect tab.texts(css("dialog .alert"))
      == ["This note has been retired, and stays in her history until an editor restores it."]
  })
}
