// What the server sends is proved, but no claim can say what a view draws. So these tests read each
// screen back, and compare all of it with the server's answer. They share no code with the page.
import calls { Edit }
import test_tabs { BrowserTab, css }
import time
import extra/data_table { Query }
import server/scenarios { TestClient }
import ../share/entries { Observation }
import ../share/topics { Topic }
import ./borrowing { HiddenCautions, Note, Section }
import ./briefings { Briefing }
import ./convoy_briefings { ConvoySection, Member }
import ./coverage { Coverage }
import ./groups
import ./logbook
import ./main { play }
import ./notes
import ./register
import ./sample_fleet { Fleet, sample_fleet, set_mikko_disabled }
import ./scene_records {
  briefing_of, make_convoy, observation, particulars_for, record_refit, retire_note, sister_group,
}
import ./ships

with scenarios, test_tabs

// ## What the page should say

const months = ["Jan", "Feb", "Mar", "Apr", "May", "Jun", "Jul", "Aug", "Sep", "Oct", "Nov", "Dec"]

fn written(day: time.Date) -> Text { "{months[day.month - 1]} {day.day}, {day.year}" }

fn words(note: Note) -> Text {
  "{if note.observation.is_caution { "Caution: " } else { "" }}{note.observation.text}"
}

fn byline(note: Note) -> Text {
  Observation { observed, icebreaker, conditions, .. } = note.observation
  var parts: List<Text> = [written(observed), note.author, icebreaker, conditions]
  if note.corrected is some(moment) { parts.push("corrected {written(time.date(moment))}") }
  parts.filter(part => part != "").join(" · ")
}

fn borrowed_label(note: Note) -> Text {
  "Borrowed from her sister {note.ship_name}, IMO {note.ship_imo}, and not observed on this ship"
}

fn history_label(note: Note) -> Text {
  retired = note.retirement else return "History only, from before a refit"
  "History only, retired by {retired.editor} on {written(retired.day)}: {retired.reason}"
}

fn history_summary(notes: [Note]) -> Text {
  retired = notes.count(it => it.retirement is not none).with_noun("retired note", "retired notes")
  outdated = notes.count(it => it.retirement is none).with_noun("note", "notes")
  if notes.all(it => it.retirement is not none) { return "History: {retired}" }
  if notes.all(it => it.retirement is none) { return "History: {outdated} from before the refit" }
  "History: {retired} and {outdated} from before the refit"
}

fn warning(sister: HiddenCautions) -> Text {
  count = sister.count.with_noun("caution", "cautions")
  "Her sister {sister.ship_name}, IMO {sister.ship_imo}, has {count} on this topic, not shown here."
}

fn amount(covered: Coverage) -> Text {
  match covered.source {
    :own => covered.notes.with_noun("own note", "own notes")
    :borrowed => "{covered.notes} borrowed"
    :refitted | :nothing if covered.has_retired => "None in use"
    :refitted => "None since refit"
    :nothing => "No notes"
  }
}

// No note here has a tab, a line break or two spaces in a row.
fn as_text(briefing: Briefing) -> Text {
  ship = briefing.ship.particulars
  var cautions_in_use = "", counts = "", silent = List<Text>()
  for section in briefing.sections {
    for note in section.own + section.borrowed {
      if note.observation.is_caution { cautions_in_use.add("\n{as_line(note, briefing.ship.id)}") }
    }

    for it in section.hidden {
      counts.add("\nHer sister {it.ship_name}, IMO {it.ship_imo}, has ")
      counts.add("{it.count.with_noun("caution", "cautions")} on {section.topic.label}, ")
      counts.add("not shown here.")
    }
  }

  for covered in briefing.coverage {
    if covered.notes == 0 { silent.push(covered.topic.label) }
  }

  if cautions_in_use == "" { cautions_in_use = "\nNo cautions are in use." }
  last: Text = if silent.is_empty() { "" } else { "\nNo notes in use: {silent.join(", ")}" }
  "Cautions for {ship.name}, IMO {ship.imo}, as of 2027-03-01{cautions_in_use}{counts}{last}"
}

fn as_line(note: Note, ship_id: Str) -> Text {
  Observation { topic, text, observed, icebreaker, conditions, .. } = note.observation
  parts: List<Text> = ["{observed}", note.author, icebreaker, conditions]
  line: Text = "{topic.label}: {text} ({parts.filter(part => part != "").join("; ")})"
  if note.ship_id == ship_id { return line }
  "{line} {borrowed_label(note)}."
}

// ## Reading it back

fn check_briefing(tab: BrowserTab, reader: TestClient, ship_id: Str) {
  briefing = reader.send(Server.briefings.of_ship(ship_id))
  tab.visit("/ships/{ship_id}")
  for section in briefing.sections { check_section(tab, section) }
  for covered in briefing.coverage {
    var tile: Text = "{covered.topic.label} {amount(covered)}"
    if covered.cautions > 0 {
      tile.add(" {covered.cautions.with_noun("caution", "cautions")}")
    }

    if covered.hidden_cautions > 0 {
      tile.add(" {covered.hidden_cautions.with_noun("caution", "cautions")} on her sisters")
    }

    expect tab.texts(css(".tile.source-{covered.source.name}[href='#topic-{covered.topic.name}']"))
      == [tile]
  }

  tab.click("Cautions as text")
  tab.click("Copy")
  expect tab.value("Text of her cautions") == as_text(briefing)
  expect tab.copied() == as_text(briefing)
}

fn check_section(tab: BrowserTab, section: Section) {
  Section { own, borrowed, history, hidden, .. } = section
  (within, all) = (Text("#topic-{section.topic.name}"), own + borrowed + history)
  if not history.is_empty() {
    tab.click(css("{within} summary", text: history_summary(history)))
  }

  expect tab.texts(css("{within} .note p"))
    == own.flat_map(note => [words(note), byline(note)])
      + borrowed.flat_map(note => [borrowed_label(note), words(note), byline(note)])
      + history.flat_map(note => [history_label(note), words(note), byline(note)])

  expect tab.texts(css("{within} .hidden-cautions li")) == hidden.map(warning)
  for at, sister in hidden {
    link = css("{within} .hidden-cautions li:nth-child({at + 1}) a")
    expect tab.attribute(link, "href") == "/ships/{sister.ship_id}"
  }

  // These classes give a note its color and its edge.
  expect tab.texts(css("{within} .own .note-text")) == own.map(words)
  expect tab.texts(css("{within} .borrowed .note-text")) == borrowed.map(words)
  expect tab.texts(css("{within} .history .past .note-text")) == history.map(words)
  expect tab.texts(css("{within} .caution .note-text")) == cautions(all)

  // A link to a sister comes before the words of each of her notes, and of no other.
  for id in Set.of(borrowed.map(note => note.ship_id)) {
    var linked = List<Text>()
    for note in borrowed {
      if note.ship_id == id { linked.push(note.ship_name) }
      linked.push(words(note))
    }

    expect tab.texts(css("{within} .note a[href='/ships/{id}'], {within} .borrowed .note-text"))
      == linked
  }
}

fn cautions(notes: [Note]) -> List<Text> {
  notes.filter(note => note.observation.is_caution).map(words)
}

fn check_latest_notes(tab: BrowserTab, reader: TestClient) {
  entries = reader.send(Server.logbook.latest(false, none)).items
  var lines = List<Text>()
  for entry in entries {
    lines.append([entry.note.ship_name, entry.note.observation.topic.label])
    if entry.is_history { lines.push(history_label(entry.note)) }
    lines.append([words(entry.note), byline(entry.note)])
  }

  tab.visit("/notes")
  expect tab.texts(css(".note-subject a, .note .badge, .note-label, .note-text, .byline")) == lines
  expect tab.texts(css(".caution .note-text")) == cautions(entries.map(entry => entry.note))
  expect tab.texts(css(".past .note-text"))
    == entries.filter(it => it.is_history).map(it => words(it.note))
}

// This reads the register, and then the group's table.
fn check_marks(tab: BrowserTab, reader: TestClient, group_id: Str) {
  tab.visit("/")
  for at, row in reader.send(Server.register.search(Query {})).rows {
    check_row_of_marks(tab, at, row.ship.id, row.coverage)
  }

  tab.visit("/groups/{group_id}")
  for at, row in reader.send(Server.register.of_group(group_id)) {
    within: Text = "tbody tr:nth-child({at + 1})"
    expect tab.attribute(css("{within} a"), "href") == "/ships/{row.ship.id}"

    // A cell's caution is in a box of its own, so `texts` puts a space before it.
    cells = tab.texts(css("{within} .covered")).map(cell => cell.replace(" ,", ","))
    expect cells == row.coverage.map(mark_words)
    for column, covered in row.coverage {
      mark = css("{within} td:nth-child({column + 2}) .mark")
      expect tab.attribute(mark, "class") == mark_classes(covered)
    }
  }
}

fn check_row_of_marks(tab: BrowserTab, at: Size, ship_id: Str, marks: [Coverage]) {
  within: Text = "tbody tr:nth-child({at + 1})"
  expect tab.attribute(css("{within} a"), "href") == "/ships/{ship_id}"
  for column, covered in marks {
    mark = css("{within} .mark:nth-of-type({column + 1})")
    expect tab.attribute(mark, "class") == mark_classes(covered)
    expect tab.attribute(mark, "aria-label") == "{covered.topic.label}: {mark_words(covered)}"
  }
}

fn mark_classes(covered: Coverage) -> Text {
  "mark source-{covered.source.name}{if covered.cautions == 0 { "" } else { " has-caution" }}"
}

fn mark_words(covered: Coverage) -> Text {
  "{amount(covered)}{if covered.cautions == 0 { "" } else { ", with a caution" }}"
}

fn check_convoy(tab: BrowserTab, reader: TestClient, ship_ids: [Text]) {
  convoy = make_convoy(reader, ship_ids)
  briefing = briefing_of(reader, convoy)
  tab.visit("/convoys/{convoy.id}")
  expect tab.texts(css("tbody .placed"))
    == briefing.rows.map(row => "{placed(row.ship)} IMO {row.particulars.imo}")
  for at, row in briefing.rows { check_row_of_marks(tab, at, row.ship.id, row.coverage) }
  expect tab.texts(css("main h2")) == Topic.all.map(topic => Text(topic.label))
  for section in briefing.sections { check_convoy_section(tab, section) }
}

fn check_convoy_section(tab: BrowserTab, section: ConvoySection) {
  var lines = List<Text>()
  if section.cautions.is_empty() { lines.push("No cautions are in use on this topic.") }
  if not section.silent.is_empty() {
    lines.push("No notes are in use for {section.silent.map(placed).join(", ")}")
  }

  for it in section.hiding {
    count = it.count.with_noun("caution", "cautions")
    lines.push("{placed(it.ship)} has {count} on her sisters, which her own notes hide.")
  }

  for it in section.cautions {
    uses =
      it.uses.map(use => "{placed(use.ship)}: {if use.is_own { "her own" } else { "borrowed" }}")
    lines.push("Observed on {it.note.ship_name}, IMO {it.note.ship_imo}. {uses.join(" ")}")
    lines.append([words(it.note), byline(it.note)])
  }

  within: Text = "#topic-{section.topic.name}"
  expect tab.texts(css("{within} p, {within} li")) == lines

  // These classes give a caution and each of its ships a color and an edge.
  owned = section.cautions.filter(it => it.uses.any(use => use.is_own))
  expect tab.texts(css("{within} .caution.own .note-text")) == owned.map(it => words(it.note))
  expect tab.count(css("{within} .caution.borrowed")) == section.cautions.size - owned.size
  expect tab.texts(css("{within} .use.source-own")).all(use => use.ends_with(": her own"))
  expect tab.texts(css("{within} .use.source-borrowed")).all(use => use.ends_with(": borrowed"))

  for at, ship in section.silent {
    link = css("{within} .silent a:nth-of-type({at + 1})")
    expect tab.attribute(link, "href") == "/ships/{ship.id}"
  }

  for at, it in section.hiding {
    expect tab.attribute(css("{within} li:nth-child({at + 1}) a"), "href") == "/ships/{it.ship.id}"
  }

  for at, it in section.cautions {
    link = css("{within} .note:nth-of-type({at + 1}) a")
    expect tab.attribute(link, "href") == "/ships/{it.note.ship_id}"
  }
}

fn placed(ship: Member) -> Text { "{ship.place}. {ship.name}" }

// A convoy has the `ship_ids`, and then the `escorts`.
fn check_screens(fleet: Fleet, reader: TestClient, ship_ids: [Text], escorts: [Text] = []) {
  tab = reader.open_tab("/groups")
  for id in ship_ids { check_briefing(tab, reader, id) }
  check_convoy(tab, reader, ship_ids + escorts)
  check_latest_notes(tab, reader)
  check_marks(tab, reader, fleet.group)
}

// ## Fleets to read

// With few topics, notes and refits often meet.
type SomeTopic = Topic where it is :towing | :engine | :bridge

// An old note is from before every refit here.
data Sort { is_caution: Bool, is_corrected: Bool, is_old: Bool, is_mikkos: Bool }

// Numbers that follow each other go through every sort.
fn Sort.numbered(number: Int) -> Sort {
  Sort {
    is_caution: number % 2 == 0,
    is_corrected: number / 2 % 2 == 0,
    is_old: number / 4 % 2 == 0,
    is_mikkos: number / 8 % 2 == 0,
  }
}

fn add_note(fleet: Fleet, ship_id: Str, topic: Topic, number: Int, sort: Sort) {
  author = if sort.is_mikkos { fleet.mikko } else { fleet.aino }
  day = if sort.is_old { "2024-12-31" } else { "2027-02-01" }
  text = "Note {number}".pad_start(if number % 25 == 0 { 2_000 } else { 0 }, fill: 'x')
  seen = Observation { ..observation(text, topic, day), is_caution: sort.is_caution }
  first = if sort.is_corrected { observation("A slip.") } else { copy seen }
  id = author.send(Server.notes.write(ship_id, first))
  if sort.is_corrected {
    _ = author.send(Server.notes.correct(ship_id, id, Edit.of(first, seen)))
  }
}

// Every other one is a namesake, whom only her number and her link tell from the rest.
fn add_sister(fleet: Fleet, number: Int) -> Text {
  var ship = particulars_for("Ship {number}")
  if number % 2 == 0 { ship.name = "Bothnia Skua" }
  id = fleet.editor.send(Server.ships.add(ship))
  fleet.editor.send(Server.groups.add_ship(fleet.group, id))
  id
}

// Mikko leaves, and two in three of his notes on these ships are retired, each for its own reason.
fn retire_some(fleet: Fleet, ship_ids: [Text]) {
  set_mikko_disabled(fleet, true)
  sections = ship_ids.flat_map(id => fleet.editor.send(Server.briefings.of_ship(id)).sections)
  his = sections.flat_map(it => it.own + it.history).filter(note => note.author == "Mikko")
  for at, note in his {
    if at % 3 != 2 { retire_note(fleet.editor, note, "Reason {at}") }
  }
}

type ShipNumber = Int where 0 <= it < 5
type Step = write(ShipNumber, SomeTopic, Sort) | refit(ShipNumber, SomeTopic)
type Steps = List<Step> where it.size <= 30

test "every screen shows what the server sent, whatever has been recorded" (
  steps: Steps,
  shown: ShipNumber,
  as_editor: Bool,
  has_leaver: Bool,
) {
  set_time_limit(120s)
  play(() => {
    fleet = sample_fleet()
    ids: List<Text> = [fleet.tern, fleet.skua, fleet.gull, fleet.tanker, add_sister(fleet, 0)]
    for number, step in steps {
      match step {
        :write(ship, topic, sort) => add_note(fleet, ids[ship], topic, number, sort)
        :refit(ship, topic) => _ = record_refit(fleet.editor, ids[ship], topic)
      }
    }

    if has_leaver { retire_some(fleet, ids) }
    reader = if as_editor { copy fleet.editor } else { copy fleet.aino }
    check_screens(fleet, reader, [ids[shown]], escorts: ids[..shown])
  })
}

test "every screen shows what the server sent, for each number of notes up to 30" {
  set_time_limit(120s)
  play(() => {
    (fleet, fewest) = (sample_fleet(), each(1, 7, 13, 19, 25))
    (group, ids) = sister_group(fleet.editor, "Bird class", ["Auk", "Eider"])
    for more, topic in Topic.all {
      for number in 0..fewest + more {
        add_note(fleet, ids[0], topic, number, Sort.numbered(number))
      }
    }

    check_screens(Fleet { ..fleet, group }, fleet.aino, ids)
  })
}

test "every screen shows what the server sent, with hundreds of notes in each list" {
  set_time_limit(5m)
  play(() => {
    fleet = sample_fleet()
    for number in 0..320 {
      add_note(fleet, fleet.skua, :bridge, number, Sort.numbered(number))
    }

    check_screens(fleet, fleet.aino, [fleet.skua, fleet.tern])
    _ = record_refit(fleet.editor, fleet.skua, :bridge, on: "2027-03-01")
    retire_some(fleet, [fleet.skua])
    check_screens(fleet, fleet.aino, [fleet.skua])
  })
}

test "every screen shows what the server sent, with a page full of sisters" {
  set_time_limit(120s)
  play(() => {
    fleet = sample_fleet()
    sisters = List.filled_by(22, number => add_sister(fleet, number))
    for number, id in sisters { add_note(fleet, id, :towing, number, Sort.numbered(number)) }
    check_screens(fleet, fleet.aino, [fleet.skua, fleet.tern], escorts: sisters[..10])
  })
}
