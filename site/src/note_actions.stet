// What can be done to a note, on any screen that shows one. The screen makes one `note_actions`,
// gives it to each NoteCard, and draws NoteDialogs.
import calls
import locale
import widgets/dialog
import ../../src/access { NoteRights }
import ../../src/borrowing { Note, Retirement }
import ../../src/notes
import ../../src/retirements
import ./note_forms { CorrectNoteDialog }
import ./retirement_form { RetireNoteDialog }

// Each has the note as it was when its button was pressed.
type NoteForm = correct(Note) | retire(Note)

// Only a screen can await `my_rights`, so it passes them in. The open form is kept here and not in
// the card, since someone else's change can take that away at any moment.
pub helper note_actions(my_rights: NoteRights) {
  pub live rights = my_rights
  pub var open_form: NoteForm? = none

  pub fn open(form: NoteForm) { @open_form = form }
  pub fn close() { @open_form = none }
}

pub view NoteDialogs(actions: note_actions) {
  match actions.open_form {
    some(:correct(note)) => <CorrectNoteDialog note={note} on.close={actions.close()}/>
    some(:retire(note)) => <RetireNoteDialog note={note} on.close={actions.close()}/>
    none => {}
  }
}

pub view NoteButtons(note: Note, actions: note_actions) {
  if note.is_mine {
    <AuthorButtons note={note} on.correct={actions.open(:correct(note))}/>
  }
  if note.retirement is some(retirement) {
    if actions.rights.may_restore { <RestoreButton note={note} retirement={retirement}/> }
  } else if actions.rights.leaver_ids.has(note.author_id) {
    <button
      class="ghost small"
      aria-label="Retire {title_of(note)}"
      on.click={actions.open(:retire(note))}
    >
      "Retire"
    </button>
  }
}

view AuthorButtons(note: Note, on.correct) {
  live decision = calls.deciding_on(note.observation)
  live title = title_of(note)

  fn withdraw() {
    detail = "It will be gone from the briefings of {note.ship_name} and her sisters, for good."
    if await dialog.confirm("Withdraw your note?", detail, "Withdraw", is_destructive: true) {
      await Server.notes.withdraw(note.ship_id, note.id, @decision.seen)
    }
  }

  <div class="author-buttons">
    <button class="ghost small" aria-label="Correct {@title}" on.click={on.correct()}>
      "Correct"
    </button>
    <button class="ghost small" aria-label="Withdraw {@title}" on.click={await withdraw()}>
      "Withdraw"
    </button>
  </div>
}

view RestoreButton(note: Note, retirement: Retirement) {
  live decision = calls.deciding_on(retirement)

  fn restore() {
    detail = "It will stand as if it had never been retired, and the reason won't be kept."
    if await dialog.confirm("Restore this note by {note.author}?", detail, "Restore") {
      await Server.retirements.restore(note.ship_id, note.id, @decision.seen)
    }
  }

  <button class="ghost small" aria-label="Restore {title_of(note)}" on.click={await restore()}>
    "Restore"
  </button>
}

fn title_of(note: Note) -> Text {
  "the note of {locale.date(note.observation.observed)} on {note.observation.topic.label}"
}
