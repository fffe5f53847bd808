// Each note's text here is its date, with a ! for a caution, and then "retired" if it is.

fn day(text: Str) -> time.Date { time.Date.parse(text) else panic("that isn't a date") }

fn file(name: Str, towing_notes: [Str], refits: List<Work> = []) -> ShipFile {
  notes = towing_notes.map(text => Note {
    id: "{name} {text}",
    ship_id: name,
    ship_name: name,
    ship_imo: "9074729",
    author_id: "ann",
    author: "Ann",
    is_mine: false,
    retirement: if text.ends_with("retired") {
      Retirement { editor: "Eeva", day: day("2027-03-01"), reason: "Wrong." }
    } else {
      none
    },
    observation: Observation {
      topic: :towing,
      observed: day(text.first_bytes(10)),
      text,
      is_caution: text.has('!'),
    },
  })

  ShipFile { id: name, name, imo: "9074729", notes, refits }
}

fn refit(finished: Str, topics: List<Topic> = [:deck, :towing]) -> Work {
  Work { finished: day(finished), topics, summary: "Some work" }
}

fn ids(notes: [Note]) -> List<Text> { notes.map(note => note.id) }

test "her own note is used, however much newer a sister's is" {
  towing = section(:towing, file("Tern", ["2019-01-01"]), [file("Skua", ["2027-01-01!"])])
  expect ids(towing.own) == ["Tern 2019-01-01"] and towing.borrowed.is_empty()
}

test "her own note hides the cautions that each sister would lend, and those are counted" {
  sisters = [
    file("Skua", ["2020-01-01!", "2021-01-01", "2022-01-01!"]),
    file("Gull", ["2026-01-01!"], [refit("2025-06-01")]),
    file("Eider", ["2026-01-01"]),
    file("Auk", ["2020-01-01!"]),
  ]
  hidden = section(:towing, file("Tern", ["2026-01-01!"]), sisters).hidden
  expect hidden.map(it => Text("{it.ship_name} {it.count}")) == ["Auk 1", "Skua 2"]

  // The first borrows them, and the second never would.
  tern = each(file("Tern", []), file("Tern", ["2026-01-01"], [refit("2025-06-01")]))
  expect section(:towing, tern, sisters).hidden.is_empty()
}

test "a gap is filled from all her sisters, with cautions first and then the newest" {
  sisters = [file("Skua", ["2024-01-01", "2020-01-01!"]), file("Gull", ["2026-01-01"])]
  towing = section(:towing, file("Tern", []), sisters)
  expect ids(towing.borrowed) == ["Skua 2020-01-01!", "Gull 2026-01-01", "Skua 2024-01-01"]
  expect section(:engine, file("Tern", []), sisters).borrowed.is_empty()
}

test "notes up to the last day of her latest refit are history, whatever order refits are in" {
  refits: List<Work> = [refit("2022-06-01"), refit("2025-06-01"), refit("2023-06-01")]
  tern = file("Tern", ["2025-05-31", "2025-06-01", "2025-06-02"], refits)
  towing = section(:towing, tern, [])
  expect ids(towing.own) == ["Tern 2025-06-02"]
  expect ids(towing.history) == ["Tern 2025-06-01", "Tern 2025-05-31"]
}

test "a refitted ship doesn't borrow, even from a sister who had the same refit" {
  refits: List<Work> = [refit("2025-06-01")]
  sisters = [file("Skua", ["2026-01-01"]), file("Gull", ["2026-01-01"], refits)]
  towing = section(:towing, file("Tern", ["2024-01-01"], refits), sisters)
  expect towing.own.is_empty() and towing.borrowed.is_empty()
}

test "a refitted sister lends nothing, from before her refit or after it" {
  skua = file("Skua", ["2024-01-01", "2026-01-01"], [refit("2025-06-01")])
  towing = section(:towing, file("Tern", []), [skua, file("Gull", ["2020-01-01"])])
  expect ids(towing.borrowed) == ["Gull 2020-01-01"] and towing.history.is_empty()
}

test "a refit of another topic changes nothing" {
  refits: List<Work> = [refit("2025-06-01", topics: [:engine])]
  (tern, skua) = (file("Tern", [], refits), file("Skua", ["2024-01-01"], refits))
  expect ids(section(:towing, tern, [skua]).borrowed) == ["Skua 2024-01-01"]
  expect ids(section(:towing, skua, [tern]).own) == ["Skua 2024-01-01"]
}

test "a retired note is history, and doesn't keep her from borrowing" {
  towing = section(:towing, file("Tern", ["2026-01-01 retired"]), [file("Skua", ["2024-01-01!"])])
  expect towing.own.is_empty() and ids(towing.history) == ["Tern 2026-01-01 retired"]
  expect ids(towing.borrowed) == ["Skua 2024-01-01!"] and towing.hidden.is_empty()
}

test "a sister's retired caution is neither borrowed nor counted" {
  sisters = [file("Skua", ["2026-01-01! retired", "2024-01-01"])]
  towing = section(:towing, file("Tern", []), sisters)
  expect ids(towing.borrowed) == ["Skua 2024-01-01"] and towing.history.is_empty()
  expect section(:towing, file("Tern", ["2026-01-01"]), sisters).hidden.is_empty()
}
