// The dialogs in which an editor records a refit, or corrects one.
import editing { Draft }
import locale
import ../../share/entries { Day, Summary, Work }
import ../../share/history { is_history }
import ../../share/ticks { Correction }
import ../../share/topics { Topic }
import ../../src/briefings { Briefing }
import ../../src/refits { Refit }
import ./form_dialog { FormDialog }
import ./form_parts { Field, FormButtons }

pub view RecordRefitDialog(briefing: Briefing, on.close) {
  var draft = Draft<Work>.blank()

  <FormDialog form_id="refit-form" class="roomy" aria-label="Record a refit" on.close={on.close()}>
    <h2>"A refit of {briefing.ship.particulars.name}"</h2>
    <form
      id="refit-form"
      edits={edit @draft}
      key={briefing.ship.id}
      on.submit={
        _ = await Server.refits.record(briefing.ship.id, form)
        on.close()
      }
    >
      <RefitFields summary={edit @draft.summary} finished={edit @draft.finished}>
        view box(topic) {
          <input type="checkbox" value={topic} checked={edit @draft.topics}/>
        }
      </RefitFields>
      if @draft.finished.value() is some(finished) and @draft.topics.value() is some(topics) {
        <p class="alert warning" role="status">{consequences(briefing, finished, topics)}</p>
      }
      <FormButtons submit="Record the refit" on.cancel={on.close()}/>
    </form>
  </FormDialog>
}

// One tick changes what every officer is told, so the editor sees what it will do first.
fn consequences(briefing: Briefing, finished: Day, topics: [Topic]) -> Text {
  affected = briefing.sections.filter(section => topics.has(section.topic))
  outdated = affected.sum(section => {
    section.own.count(note => is_history(note.observation.observed, finished))
  })

  on_notes: Text = "{outdated.with_noun("note", "notes")} of hers will become history."
  if briefing.sisters.is_empty() { return on_notes }
  names = locale.list(affected.map(section => section.topic.label.lower_ascii()))
  "{on_notes} She will neither borrow nor lend notes on {names}."
}

pub view CorrectRefitDialog(ship_id: Text, refit: Refit, on.close) {
  var draft = Draft.of(Correction.from(refit.work))

  <FormDialog form_id="refit-form" class="roomy" aria-label="Correct a refit" on.close={on.close()}>
    <h2>"Correct a refit"</h2>
    <form
      id="refit-form"
      edits={edit @draft}
      key={refit.id}
      on.submit={
        await Server.refits.correct(ship_id, refit.id, form)
        on.close()
      }
    >
      <RefitFields
        summary={edit @draft.summary}
        finished={edit @draft.finished}
        form-part={edit @draft.topics}
      >
        view box(topic) {
          <input type="checkbox" checked={edit @draft.topics.boxes[Int(topic)].is_on}/>
        }
      </RefitFields>
      <p class="muted">"An earlier day, or one topic fewer, may bring notes back from history."</p>
      <FormButtons submit="Save the correction" on.cancel={on.close()}/>
    </form>
  </FormDialog>
}

view RefitFields(
  edit summary: Draft<Summary>,
  edit finished: Draft<Day>,
  box: view(Topic),
  ...fieldset,
) {
  <Field label="What was done" value={edit @summary} required autofocus autocomplete="off"/>
  <Field label="Last day of the work" type="date" value={edit @finished} required/>
  <fieldset ...>
    <legend>"Topics that it affects"</legend>
    <div class="fields ticks">
      // As in a Field, the div keeps a box's message with it.
      for topic in Topic.all { <div><label>box(topic){topic.label}</label></div> }
    </div>
  </fieldset>
}
