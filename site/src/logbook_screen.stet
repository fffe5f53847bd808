// The latest notes from the whole fleet, and the place where an officer finds their own.
import icons { Icon }
import locale
import router
import widgets/tabs
import ../../src/logbook { Entry }
import ../../src/retirements
import ./coverage { icon_of }
import ./layout { Shell }
import ./note_actions { NoteDialogs, note_actions }
import ./note_card { HistoryLabel, NoteCard }

view LogbookScreen(mine: Bool = false, before: Text? = none) at "/notes" in Shell {
  live page = await Server.logbook.latest(mine, before)
  live rights = await Server.retirements.my_rights()
  live actions = note_actions(@rights)

  <title>"Latest notes"</title>
  <hgroup>
    <h1>"Latest notes"</h1>
    <p>"What officers have written, newest first. To add a note, look up its ship."</p>
  </hgroup>
  <tabs.Tabs
    id="whose"
    aria-label="Whose notes"
    items={[false, true]}
    selected={mine}
    on.select={router.replace("/notes?mine={value}")}
  >
    view label(is_mine) {
      if is_mine { "Mine" } else { "Everyone's" }
    }
  </tabs.Tabs>
  <tabs.Panel id="whose" class="logbook">
    if @page.items.is_empty() { <p class="empty">"There are no notes here yet."</p> }
    for entry in @page.items key entry.note.id {
      <NoteCard
        note={entry.note}
        actions={@actions}
        class={if entry.is_history { "past" } else { "own" }}
      >
        <Subject entry={entry}/>
        if entry.is_history { <HistoryLabel note={entry.note}/> }
      </NoteCard>
    }
    <nav class="row" aria-label="Pages">
      if before is not none { <a href="/notes?mine={mine}">"Newest notes"</a> }
      if @page.next is some(next) {
        <a href="/notes?mine={mine}&before={next}" class="end">"Older notes"</a>
      }
    </nav>
  </tabs.Panel>
  <NoteDialogs actions={@actions}/>
}

view Subject(entry: Entry) {
  live topic = entry.note.observation.topic

  <p class="note-subject">
    <a href="/ships/{entry.note.ship_id}">{entry.note.ship_name}</a>
    <span class="badge"><Icon name={icon_of(@topic)}/>{@topic.label}</span>
    if not entry.borrowed_by.is_empty() {
      <span class="borrowers source-borrowed">"Borrowed by {locale.list(entry.borrowed_by)}"</span>
    }
  </p>
}
