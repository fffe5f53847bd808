// The dialogs in which an officer writes a note, or corrects their own.
import editing { Draft }
import locale
import widgets/toasts
import ../../share/entries { Day, Observation }
import ../../share/history { is_history }
import ../../share/topics { Topic }
import ../../src/borrowing { Note }
import ../../src/briefings
import ../../src/notes
import ./calendar
import ./form_dialog { FormDialog }
import ./form_parts { Field, FormButtons }

pub view WriteNoteDialog(ship_id: Text, ship_name: Str, topic: Topic?, on.close) {
  live icebreaker = Server.notes.my_icebreaker()
  var today = calendar.today_if_known()
  var draft = Draft<Observation>.blank().preset((edit new) => {
    if topic is some(chosen) { new.topic.set(chosen) }
    if @today is some(day) { new.observed.set(day) }
    if @icebreaker is some(name) { new.icebreaker.set(name) }
  })

  <FormDialog form_id="note-form" class="roomy" aria-label="Write a note" on.close={on.close()}>
    <h2>"A note on {ship_name}"</h2>
    <form
      id="note-form"
      edits={edit @draft}
      key={ship_id}
      on.submit={
        _ = await Server.notes.write(ship_id, form)
        toasts.show("Your note has been saved.", kind: :success)
        on.close()
      }
    >
      <NoteFields ship_id={ship_id} note={edit @draft}/>
      <FormButtons submit="Save the note" on.cancel={on.close()}/>
    </form>
  </FormDialog>
}

// `note` is as it was when this opened. Its own ship's briefing has it for as long as it exists, so
// that's where the form learns of a correction from another device.
pub view CorrectNoteDialog(note: Note, on.close) {
  live briefing = Server.briefings.of_ship(note.ship_id)
  live her_notes = @briefing?.sections.flat_map(section => section.own + section.history)
  live latest = @her_notes?.first_where(it => it.id == note.id) else note
  var draft = Draft.of(@latest.observation)

  <FormDialog form_id="note-form" class="roomy" aria-label="Correct a note" on.close={on.close()}>
    <h2>"Correct your note on {note.ship_name}"</h2>
    <form
      id="note-form"
      edits={edit @draft}
      key={note.id}
      on.submit={
        await Server.notes.correct(note.ship_id, note.id, form)
        toasts.show("Your correction has been saved.", kind: :success)
        on.close()
      }
    >
      <NoteFields
        ship_id={note.ship_id}
        note={edit @draft}
        is_retired={@latest.retirement is not none}
      />
      <FormButtons submit="Save the correction" on.cancel={on.close()}/>
    </form>
  </FormDialog>
}

view NoteFields(ship_id: Text, edit note: Draft<Observation>, is_retired: Bool = false) {
  live briefing = Server.briefings.of_ship(ship_id)
  live topic = @note.topic.value()
  live refitted = @briefing?.sections.first_where(it => it.topic == @topic)?.refitted

  <div class="fields">
    <label>
      "Topic"
      <select value={edit @note.topic} required>
        <option value="" disabled>"Choose a topic"</option>
        for choice in Topic.all { <option value={choice.name}>{choice.label}</option> }
      </select>
    </label>
    <Field label="Observed on" type="date" value={edit @note.observed} required/>
  </div>
  if is_retired {
    <p class="alert warning" role="status">
      "This note has been retired, and stays in her history until an editor restores it."
    </p>
  } else if @refitted is some(day)
      and @note.observed.value() is some(observed)
      and is_history(observed, day) {
    <p class="alert warning" role="status">
      "She had a refit of this topic that finished on {locale.date(day)}, so this note will be shown only as history."
    </p>
  }
  <div>
    <label>
      "What you saw"
      <textarea value={edit @note.text} placeholder={@topic?.hint} required autofocus></textarea>
    </label>
  </div>
  <label>
    <input type="checkbox" checked={edit @note.is_caution}/>
    "This is a caution, which the next officer should read first"
  </label>
  <div class="fields">
    <Field label="Your icebreaker" value={edit @note.icebreaker}/>
    <Field
      label="Ice and weather"
      value={edit @note.conditions}
      placeholder="Ridged ice, SW 12 m/s"
    />
  </div>
}
