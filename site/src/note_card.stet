// One note, wherever it's shown.
import icons { Icon }
import locale
import ../../src/borrowing { Note }
import ./note_actions { NoteButtons, note_actions }

// On paper, a note of more lines has spaces for its line breaks, or it could fill a hundred sheets.
const max_printed_lines = 100

// `children` is the label that says how far the note can be relied on.
pub view NoteCard(note: Note, actions: note_actions, children: view(), ...article) {
  live seen = note.observation

  <article
    class="note"
    class.caution={@seen.is_caution}
    class.retired={note.retirement is not none}
    ...
  >
    children()
    <p class="note-text" class.many-lines={@seen.text.lines().size > max_printed_lines}>
      if @seen.is_caution {
        <strong class="danger"><Icon name={icons.triangle_alert}/>"Caution: "</strong>
      }
      {@seen.text}
    </p>
    <footer>
      <p class="byline">{byline(note)}</p>
      <NoteButtons note={note} actions={actions}/>
    </footer>
  </article>
}

pub view HistoryLabel(note: Note) {
  <p class="note-label">
    <Icon name={icons.history}/>
    if note.retirement is some(retired) {
      "History only, retired by {retired.editor} on {locale.date(retired.day)}: {retired.reason}"
    } else {
      "History only, from before a refit"
    }
  </p>
}

fn byline(note: Note) -> Text {
  seen = note.observation
  var parts: List<Text> = [
    locale.date(seen.observed),
    note.author,
    seen.icebreaker,
    seen.conditions,
  ]
  if note.corrected is some(moment) { parts.push("corrected {locale.moment_date(moment)}") }
  parts.filter(part => not part.is_blank()).join(" · ")
}
