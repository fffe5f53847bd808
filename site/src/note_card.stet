// One note, wherever it's shown.
import calls
import icons { Icon }
import locale
import widgets/dialog
import ../../src/access { NoteRights }
import ../../src/borrowing { Note, Retirement }
import ../../src/notes
import ../../src/retirements

// On paper, a note of more lines has spaces for its line breaks, or it could fill a hundred sheets.
const max_printed_lines = 100

// `children` is the label that says how far the note can be relied on. The screen draws the forms
// for correcting and retiring, since someone else's change can take this card away at any moment.
pub view NoteCard(
  note: Note,
  rights: NoteRights,
  on.correct: Note,
  on.retire: Note,
  children: view(),
  ...article,
) {
  live seen = note.observation

  <article
    class="note"
    class.caution={@seen.is_caution}
    class.retired={note.retirement is not none}
    ...
  >
    children()
    <p class="note-text" class.many-lines={@seen.text.lines().size > max_printed_lines}>
      if @seen.is_caution {
        <strong class="danger"><Icon name={icons.triangle_alert}/>"Caution: "</strong>
      }
      {@seen.text}
    </p>
    <footer>
      <p class="byline">{byline(note)}</p>
      if note.is_mine {
        <AuthorButtons note={note} on.correct={on.correct(note)}/>
      }
      if note.retirement is some(retirement) {
        if rights.may_restore { <RestoreButton note={note} retirement={retirement}/> }
      } else if rights.leaver_ids.has(note.author_id) {
        <button class="ghost small" aria-label="Retire {title_of(note)}" on.click={on.retire(note)}>
          "Retire"
        </button>
      }
    </footer>
  </article>
}

pub view HistoryLabel(note: Note) {
  <p class="note-label">
    <Icon name={icons.history}/>
    if note.retirement is some(retired) {
      "History only, retired by {retired.editor} on {locale.date(retired.day)}: {retired.reason}"
    } else {
      "History only, from before a refit"
    }
  </p>
}

view AuthorButtons(note: Note, on.correct) {
  live decision = calls.deciding_on(note.observation)
  live title = title_of(note)

  fn withdraw() {
    detail = "It will be gone from the briefings of {note.ship_name} and her sisters, for good."
    if await dialog.confirm("Withdraw your note?", detail, "Withdraw", is_destructive: true) {
      await Server.notes.withdraw(note.ship_id, note.id, @decision.seen)
    }
  }

  <div class="author-buttons">
    <button class="ghost small" aria-label="Correct {@title}" on.click={on.correct()}>
      "Correct"
    </button>
    <button class="ghost small" aria-label="Withdraw {@title}" on.click={await withdraw()}>
      "Withdraw"
    </button>
  </div>
}

view RestoreButton(note: Note, retirement: Retirement) {
  live decision = calls.deciding_on(retirement)

  fn restore() {
    detail = "It will stand as if it had never been retired, and the reason won't be kept."
    if await dialog.confirm("Restore this note by {note.author}?", detail, "Restore") {
      await Server.retirements.restore(note.ship_id, note.id, @decision.seen)
    }
  }

  <button class="ghost small" aria-label="Restore {title_of(note)}" on.click={await restore()}>
    "Restore"
  </button>
}

fn title_of(note: Note) -> Text {
  "the note of {locale.date(note.observation.observed)} on {note.observation.topic.label}"
}

fn byline(note: Note) -> Text {
  seen = note.observation
  var parts: List<Text> = [
    locale.date(seen.observed),
    note.author,
    seen.icebreaker,
    seen.conditions,
  ]
  if note.corrected is some(moment) { parts.push("corrected {locale.moment_date(moment)}") }
  parts.filter(part => not part.is_blank()).join(" · ")
}
