// Words a ship's cautions as plain text, for her pilot and the log. It goes by her briefing, and so
// decides nothing about what's borrowed or history.
import time
import ../../share/particulars { Particulars }
import ../../share/topics { Topic }
import ../../src/borrowing { HiddenCautions, Note, Section }

// `origin` is the site's own address, which begins each link to a sister.
pub fn lines(ship: Particulars, sections: [Section], today: time.Date, origin: Str) -> List<Text> {
  var all: List<Text> = ["Cautions for {ship.name}, IMO {ship.imo}, as of {today}"]
  cautions = sections.flat_map(section => caution_lines(section, origin))
  if cautions.is_empty() { all.push("No cautions are in use.") } else { all.append(cautions) }
  all.append(sections.flat_map(section => hidden_lines(section, origin)))

  silent = sections.filter(section => section.own.is_empty() and section.borrowed.is_empty())
  if not silent.is_empty() {
    all.push("No notes in use: {silent.map(section => Text(section.topic.label)).join(", ")}")
  }

  all.map(line => on_one_line(line))
}

fn caution_lines(section: Section, origin: Str) -> List<Text> {
  own = section.own.filter(note => note.observation.is_caution)
  borrowed = section.borrowed.filter(note => note.observation.is_caution)
  own.map(note => describe(note)) + borrowed.map(note => describe_borrowed(note, origin))
}

fn describe(note: Note) -> Text {
  seen = note.observation
  var byline: Text = "{seen.observed}, {note.author}"
  if not seen.icebreaker.is_blank() { byline.add(", {seen.icebreaker}") }
  if not seen.conditions.is_blank() { byline.add(", {seen.conditions}") }
  "{seen.topic.label}: {seen.text} ({byline})"
}

// The label is on the caution's own line, so that it goes along if that's copied alone.
fn describe_borrowed(note: Note, origin: Str) -> Text {
  label: Text = "Borrowed from her sister {note.ship_name}, IMO {note.ship_imo}"
  "{describe(note)} {label}, and not observed on this ship: {origin}/ships/{note.ship_id}"
}

// Only a caution's line begins with a topic, so these can't be taken for one.
fn hidden_lines(section: Section, origin: Str) -> List<Text> {
  section.hidden.map(sister => describe_hidden(section.topic, sister, origin))
}

fn describe_hidden(topic: Topic, sister: HiddenCautions, origin: Str) -> Text {
  who: Text = "Her sister {sister.ship_name}, IMO {sister.ship_imo}"
  count = sister.count.with_noun("caution", "cautions")
  "{who}, has {count} on {topic.label}, not shown here: {origin}/ships/{sister.ship_id}"
}

// Each run of spaces, tabs and line breaks becomes one space, so nothing typed can begin a line.
fn on_one_line(text: Str) -> Text {
  var line = "", is_in_run = false
  for char in text.chars {
    if not is_spacing(char) { line.push_char(char) } else if not is_in_run { line.push(' ') }

    is_in_run = is_spacing(char)
  }

  line
}

// Text that's pasted from a word processor can have any of Unicode's line breaks.
fn is_spacing(char: Char) -> Bool {
  char is ' ' | '\t' | '\n' | '\u{b}' | '\u{c}' | '\r' | '\u{85}' | '\u{2028}' | '\u{2029}'
}
