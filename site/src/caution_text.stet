// Words a ship's cautions as plain text, for her pilot and the log. It goes by her briefing, and so
// decides nothing about what's borrowed or history. It has no links, since a pilot has no account.
import time
import ../../share/entries { Observation }
import ../../share/particulars { Particulars, Remark }
import ../../share/topics { Topic }
import ../../src/borrowing { HiddenCautions, Note, Section }
import ../../src/ships { Ship }
import ./staleness { stale_warning }

// `as_of` is none if the briefing isn't up to date.
pub fn lines(ship: Ship, sections: [Section], as_of: time.Date?) -> List<Text> {
  spec in_use =
    sections.flat_map(it => it.own + it.borrowed).filter(it => it.observation.is_caution)
  spec counts = sections.flat_map(it => it.hidden.map(sister => describe_hidden(it.topic, sister)))
  spec has_gap = any it in sections { it.own.size + it.borrowed.size == 0 }
  spec after_cautions = 1 + max(in_use.size, 1)

  // It has a date or the warning, and never both.
  spec title = "Cautions for {ship.particulars.name}, IMO {ship.particulars.imo}"
  claim if as_of is some(day) {
    result[0] == on_one_line("{title}, as of {day}")
  } else {
    result[0] == on_one_line("{title}. {stale_warning}")
  }

  // Each caution in use has a line of its own, in order, and there's no line for any other note.
  claim result.size == after_cautions + counts.size + if has_gap { 1 } else { 0 }
  claim every at, note in in_use { result[1 + at] == on_one_line(describe(note, ship.id)) }

  claim if in_use.is_empty() { result[1] == on_one_line("No cautions are in use.") }
  claim every at, count in counts { result[after_cautions + at] == on_one_line(count) }

  // Nothing that's typed can pass for a line of its own.
  claim every line in result { has_no_breaks(line) }

  Particulars { name, imo, .. } = ship.particulars
  age: Text = if as_of is some(day) { ", as of {day}" } else { ". {stale_warning}" }
  var all: List<Text> = ["Cautions for {name}, IMO {imo}{age}"]
  cautions = sections.flat_map(it => it.own + it.borrowed).filter(it => it.observation.is_caution)
  all.append(cautions.map(note => describe(note, ship.id)))
  if cautions.is_empty() { all.push("No cautions are in use.") }
  all.append(sections.flat_map(it => it.hidden.map(sister => describe_hidden(it.topic, sister))))

  silent = sections.filter(it => it.own.is_empty() and it.borrowed.is_empty())
  if not silent.is_empty() {
    all.push("No notes in use: {silent.map(it => Text(it.topic.label)).join(", ")}")
  }

  prove every at, note in in_use { all[1 + at] == describe(note, ship.id) }
  all.map(line => on_one_line(line))
}

// A borrowed caution's label is on its own line, so that it goes along if that's copied alone.
fn describe(note: Note, ship_id: Str) -> Text {
  spec seen_as = note.observation
  claim result.starts_with(
    "{seen_as.topic.label}: {seen_as.text} ({seen_as.observed}; {note.author}"
  )
  claim if note.ship_id == ship_id {
    result.ends_with(")")
  } else {
    result.ends_with(
      ") Borrowed from her sister {note.ship_name}, IMO {note.ship_imo}, and not observed on this ship."
    )
  }

  seen = note.observation
  var line: Text = "{seen.topic.label}: {seen.text} ({seen.observed}; {note.author}"
  if not seen.icebreaker.is_blank() { line.add("; {seen.icebreaker}") }
  if not seen.conditions.is_blank() { line.add("; {seen.conditions}") }
  line.add(")")
  if note.ship_id != ship_id {
    line.add(" Borrowed from her sister {note.ship_name}, IMO {note.ship_imo}")
    line.add(", and not observed on this ship.")
  }

  line
}

// Had two people written the same caution, their lines would differ, whatever each gave as their
// icebreaker and conditions. src/naming.stet keeps semicolons out of names.
pub proof fn nobody_signs_as_another(
  note: Note,
  author: Text,
  icebreaker: Remark,
  conditions: Remark,
  ship_id: Str,
) {
  require not note.author.bytes.has(';'), not author.bytes.has(';'), author != note.author

  spec forged = Note {
    ..note,
    author,
    observation: Observation { ..note.observation, icebreaker, conditions },
  }

  claim describe(forged, ship_id) != describe(note, ship_id)
}

// Only a caution's line begins with a topic, so this can't be taken for one.
fn describe_hidden(topic: Topic, sister: HiddenCautions) -> Text {
  who: Text = "Her sister {sister.ship_name}, IMO {sister.ship_imo}"
  count = sister.count.with_noun("caution", "cautions")
  "{who}, has {count} on {topic.label}, not shown here."
}

// Each run of spaces, tabs and line breaks becomes one space, so nothing typed can begin a line.
fn on_one_line(text: Str) -> Text {
  claim has_no_breaks(result) and lettering(result) == lettering(text)

  var line = "", is_in_run = false
  for char in text.chars {
    if not is_spacing(char) { line.push_char(char) } else if not is_in_run { line.push(' ') }

    is_in_run = is_spacing(char)
  }

  line
}

// Text that's pasted from a word processor can have any of Unicode's line breaks.
fn is_spacing(char: Char) -> Bool {
  char is ' ' | '\t' | '\n' | '\u{b}' | '\u{c}' | '\r' | '\u{85}' | '\u{2028}' | '\u{2029}'
}

// ## The words that the claims use

spec fn is_break(code: Int) -> Bool { code is 0xa..=0xd | 0x85 | 0x2028 | 0x2029 }

spec fn has_no_breaks(text: Str) -> Bool {
  every code in utf8_chars(text) { not is_break(code) }
}

// Its characters, apart from spaces, tabs and line breaks.
spec fn lettering(text: Str) -> [Int] {
  utf8_chars(text).filter(code => code != 0x20 and code != 0x9 and not is_break(code))
}
