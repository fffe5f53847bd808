// The dialog in which an editor retires the note of someone who has left.
import calls { Seen }
import widgets/toasts
import ../../src/borrowing { Note }
import ../../src/retirements
import ./form_dialog { FormDialog }
import ./form_parts { Field, FormButtons }

// `note` is as it was when this opened, so the words that are shown are those that are retired.
pub view RetireNoteDialog(note: Note, on.close) {
  <FormDialog
    form_id="retirement-form"
    class="roomy"
    aria-label="Retire a note"
    on.close={on.close()}
  >
    <h2>"Retire a note by {note.author} on {note.ship_name}"</h2>
    <form
      id="retirement-form"
      key={note.id}
      on.submit={
        // allow(unchecked-edit): `note` is a copy in a var, which no refresh changes.
        await Server.retirements.retire(note.ship_id, note.id, Seen.of(note.observation), form)
        toasts.show("The note has been retired.", kind: :success)
        on.close()
      }
    >
      <blockquote class="note-text">{note.observation.text}</blockquote>
      <Field label="Why it's being retired" name="reason" required autofocus autocomplete="off"/>
      <p class="muted">
        "It will be shown only in her history, with your name and this reason. Any editor can restore it."
      </p>
      <FormButtons submit="Retire the note" on.cancel={on.close()}/>
    </form>
  </FormDialog>
}
