// What a briefing says on one topic.
import icons { Icon }
import locale
import ../../src/borrowing { HiddenCautions, Note, Section }
import ../../src/briefings { Sister }
import ./coverage { icon_of }
import ./note_actions { note_actions }
import ./note_card { HistoryLabel, NoteCard }

pub view TopicSection(section: Section, sisters: [Sister], actions: note_actions, on.write) {
  live topic = section.topic

  <section class="topic" id="topic-{@topic.name}" tabindex="-1">
    <header>
      <h2><Icon name={icon_of(@topic)}/>{@topic.label}</h2>
      if section.refitted is some(day) {
        <span class="badge source-refitted">"Refitted {locale.date(day)}"</span>
      }
      <button
        class="ghost small end"
        aria-label="Add a note on {@topic.label}"
        on.click={on.write()}
      >
        <Icon name={icons.plus}/>"Add a note"
      </button>
    </header>
    if not section.hidden.is_empty() { <HiddenCautionCounts sisters={section.hidden}/> }
    for note in section.own { <NoteCard note={note} actions={actions} class="own"/> }
    for note in section.borrowed {
      <NoteCard note={note} actions={actions} class="borrowed">
        <BorrowedLabel note={note}/>
      </NoteCard>
    }
    if explain_gap(section, sisters) is some(reason) { <p class="gap">{reason}</p> }
    if not section.history.is_empty() {
      <details class="history">
        <summary>"History: {describe_history(section.history)}"</summary>
        for note in section.history {
          <NoteCard note={note} actions={actions} class="past">
            <HistoryLabel note={note}/>
          </NoteCard>
        }
      </details>
    }
  </section>
}

// This goes above her own notes, since a long list of them could push it out of sight.
view HiddenCautionCounts(sisters: [HiddenCautions]) {
  <ul class="hidden-cautions source-borrowed">
    for sister in sisters {
      <li>
        <Icon name={icons.triangle_alert}/>
        <span>
          "Her sister "
          <a href="/ships/{sister.ship_id}">{sister.ship_name}</a>
          ", IMO {sister.ship_imo}, has {sister.count.with_noun("caution", "cautions")} on this topic, not shown here."
        </span>
      </li>
    }
  </ul>
}

view BorrowedLabel(note: Note) {
  <p class="note-label">
    <Icon name={icons.git_fork}/>
    <span>
      "Borrowed from her sister "
      <a href="/ships/{note.ship_id}">{note.ship_name}</a>
      ", IMO {note.ship_imo}, and not observed on this ship"
    </span>
  </p>
}

fn describe_history(notes: [Note]) -> Text {
  retired = notes.count(note => note.retirement is not none)
  outdated = notes.size - retired
  var parts = List<Text>()
  if retired > 0 {
    parts.push(retired.with_noun("retired note", "retired notes"))
  }

  if outdated > 0 {
    parts.push("{outdated.with_noun("note", "notes")} from before the refit")
  }

  parts.join(" and ")
}

// Says what couldn't be filled in and why, so that silence isn't taken for good news.
fn explain_gap(section: Section, sisters: [Sister]) -> Text? {
  if not section.own.is_empty() { return none }

  // A retired note was still noted, and no refit is to blame for it.
  has_retired = section.history.any(note => note.retirement is not none)
  none_in_use = "None of her own notes is in use."
  if section.refitted is not none {
    return match (has_retired, sisters.is_empty()) {
      (true, true) => none_in_use
      (true, false) => "{none_in_use} Her sisters' notes haven't applied since her refit."
      (false, true) => "Nothing has been noted since her refit."
      (false, false) =>
        "Nothing has been noted since her refit, and her sisters' notes no longer apply."
    }
  }

  refitted = sisters.filter(it => it.refitted.has(section.topic)).map(it => it.name)
  if not refitted.is_empty() {
    reason = "Nothing is borrowed from {locale.list(refitted)}, because of a refit."
    if not section.borrowed.is_empty() { return reason }
    return "{if has_retired { none_in_use } else { "She has no notes of her own." }} {reason}"
  }

  if not section.borrowed.is_empty() { return none }
  match (has_retired, sisters.is_empty()) {
    (true, true) => none_in_use
    (true, false) => "{none_in_use} Her sisters have none to lend."
    (false, true) => "Nothing has been noted."
    (false, false) => "Nothing has been noted on her or her sisters."
  }
}
