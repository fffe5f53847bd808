import ../../src/borrowing { Retirement }

fn day() -> time.Date { time.Date.parse("2027-02-01") else never }

fn note(text: Str, is_caution: Bool = true, topic: Topic = :towing, on: Str = "Tern") -> Note {
  Note {
    id: text,
    ship_id: on.lower_ascii(),
    ship_name: on,
    ship_imo: "9176187",
    author_id: "aino",
    author: "Aino",
    is_mine: false,
    observation: Observation { topic, observed: day(), text, is_caution },
    retirement: none,
  }
}

fn empty(topic: Topic) -> Section {
  Section { topic, refitted: none, own: [], borrowed: [], history: [], hidden: [] }
}

fn lines_of(sections: [Section], name: Str = "Tern") -> List<Text> {
  ship = Ship { id: "tern", particulars: Particulars { name, imo: "9074729" } }
  lines(ship, sections, day())
}

const heading = "Cautions for Tern, IMO 9074729, as of 2027-02-01"

test "plain notes and history are left out, and history alone leaves a topic with none in use" {
  retirement = Retirement { editor: "Eeva", day: day(), reason: "Wrong ship." }
  sections = [
    Section { ..empty(:towing), history: [note("Old."), Note { ..note("Wrong."), retirement }] },
    Section { ..empty(:engine), own: [note("Stops well.", false, :engine)] },
    Section { ..empty(:deck), borrowed: [note("Good bollards.", false, :deck, on: "Skua")] },
    empty(:steering),
  ]

  expect lines_of(sections)
    == [heading, "No cautions are in use.", "No notes in use: Towing, Steering"]
}

test "two cautions that say the same each get a line" {
  line = "Towing: Surges. (2027-02-01; Aino)"
  expect lines_of([Section { ..empty(:towing), own: [note("Surges."), note("Surges.")] }])
    == [heading, line, line]
}

test "each borrowed caution has its own sister's name and number" {
  gulls = Note { ..note("Sheers.", on: "Gull"), ship_imo: "9725134" }
  expect lines_of([Section { ..empty(:towing), borrowed: [note("Surges.", on: "Skua"), gulls] }])
    == [
      heading,
      "Towing: Surges. (2027-02-01; Aino) Borrowed from her sister Skua, IMO 9176187, and not observed on this ship.",
      "Towing: Sheers. (2027-02-01; Aino) Borrowed from her sister Gull, IMO 9725134, and not observed on this ship.",
    ]
}

test "the cautions that her own notes hide are counted, above the last line" {
  hidden: List<HiddenCautions> = [
    HiddenCautions { ship_id: "gull", ship_name: "Gull", ship_imo: "9725134", count: 1 },
    HiddenCautions { ship_id: "skua", ship_name: "Skua", ship_imo: "9176187", count: 56 },
  ]

  towing = Section { ..empty(:towing), own: [note("Not towed.", false)], hidden }
  expect lines_of([towing, empty(:engine)]) == [
    heading,
    "No cautions are in use.",
    "Her sister Gull, IMO 9725134, has 1 caution on Towing, not shown here.",
    "Her sister Skua, IMO 9176187, has 56 cautions on Towing, not shown here.",
    "No notes in use: Engine response",
  ]
}

test "an icebreaker and conditions are there only where they were given" {
  (icebreaker, conditions, byline) = each(
    ("Urho", "", "Aino; Urho"),
    ("", "Slush", "Aino; Slush"),
    (" \t", "Slush", "Aino; Slush"),
    ("Urho", " ", "Aino; Urho"),
  )

  var caution = note("Surges.")
  (caution.observation.icebreaker, caution.observation.conditions) = (icebreaker, conditions)
  expect describe(caution, "tern") == "Towing: Surges. (2027-02-01; {byline})"
}

test "a line break in any field, or at either end of a caution, becomes one space" {
  var caution = Note { ..note("\n Surges.\r\n", on: "Old\nSkua"), ship_id: "skua", author: "A  B" }
  (caution.observation.icebreaker, caution.observation.conditions) = ("\tUrho", "Thick\n\nice")
  expect lines_of([Section { ..empty(:towing), borrowed: [caution] }], name: "Old\n Tern") == [
    "Cautions for Old Tern, IMO 9074729, as of 2027-02-01",
    "Towing: Surges. (2027-02-01; A B; Urho; Thick ice) Borrowed from her sister Old Skua, IMO 9176187, and not observed on this ship.",
  ]
}

test "any run of spaces, tabs and line breaks becomes one space" {
  gaps = [" ", "\t", "\n", "\r", "\u{b}", "\u{c}", "\u{85}", "\u{2028}", "\u{2029}"]
  (first, second) = (gaps[each(0..9)], gaps[each(0..9)])
  expect on_one_line("a{first}ä{first}{second}{first}b") == "a ä b"
}

test "other characters stay as they were typed" {
  typed = "Ja\u{308}ä <b> &amp; \"8\u{a0}\u{a0}kn\" \u{2003}\u{200b}\u{feff}\u{202e} 🚢 \\n"
  expect on_one_line(typed) == typed
}
