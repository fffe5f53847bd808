// A ship's refits, beside her briefing.
import calls
import icons { Icon }
import locale
import widgets/dialog
import ../../share/topics { Topic }
import ../../src/briefings { Briefing }
import ../../src/refits { Refit }
import ./refit_forms { CorrectRefitDialog, RecordRefitDialog }

pub view RefitsPanel(briefing: Briefing, is_editor: Bool) {
  var is_recording = false

  <section class="panel" id="refits" tabindex="-1">
    <header>
      <h2>"Refits"</h2>
      if is_editor {
        <button class="ghost small" on.click={@is_recording = true}>
          <Icon name={icons.plus}/>"Record a refit"
        </button>
      }
    </header>
    if briefing.refits.is_empty() { <p class="muted">"None has been recorded."</p> }
    for refit in briefing.refits {
      <div class="refit">
        <strong>{locale.date(refit.work.finished)}</strong>
        <p>{refit.work.summary}</p>
        <TopicBadges topics={refit.work.topics}/>
        if is_editor {
          <EditorButtons ship_id={briefing.ship.id} refit={refit}/>
        }
      </div>
    }
    if @is_recording {
      <RecordRefitDialog briefing={briefing} on.close={@is_recording = false}/>
    }
  </section>
}

pub view TopicBadges(topics: [Topic]) {
  <div class="badges">
    for topic in Topic.all if topics.has(topic) {
      <span class="badge source-refitted">{topic.label}</span>
    }
  </div>
}

view EditorButtons(ship_id: Text, refit: Refit) {
  live decision = calls.deciding_on(refit.work)
  live title = "the refit of {locale.date(refit.work.finished)}"
  var is_correcting = false

  fn remove() {
    detail = "Do this only if it never happened. Her older notes may be relied on again, and lent to her sisters."
    if await dialog.confirm("Remove {@title}?", detail, "Remove", is_destructive: true) {
      await Server.refits.remove(ship_id, refit.id, @decision.seen)
    }
  }

  <div class="actions">
    <button class="ghost small" aria-label="Correct {@title}" on.click={@is_correcting = true}>
      "Correct"
    </button>
    <button class="ghost small" aria-label="Remove {@title}" on.click={await remove()}>
      "Remove"
    </button>
  </div>
  if @is_correcting {
    <CorrectRefitDialog ship_id={ship_id} refit={refit} on.close={@is_correcting = false}/>
  }
}
