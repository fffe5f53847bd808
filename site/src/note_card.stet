// One note, wherever it's shown.
import icons { Icon }
import locale
import ../../src/borrowing { Note }

// `children` is the label that says how far the note can be relied on.
pub view NoteCard(note: Note, children: view(), ...article) {
  live seen = note.observation

  <article class="note" class.caution={@seen.is_caution} ...>
    children()
    <p class="note-text">
      if @seen.is_caution {
        <strong class="danger"><Icon name={icons.triangle_alert}/>"Caution: "</strong>
      }
      {@seen.text}
    </p>
    <footer><p class="byline">{byline(note)}</p></footer>
  </article>
}

fn byline(note: Note) -> Text {
  seen = note.observation
  var parts: List<Text> = [
    locale.date(seen.observed),
    note.author,
    seen.icebreaker,
    seen.conditions,
  ]
  if note.corrected is some(moment) { parts.push("corrected {locale.moment_date(moment)}") }
  parts.filter(part => not part.is_blank()).join(" · ")
}
