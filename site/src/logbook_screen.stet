// The latest notes from the whole fleet, and the place where an officer finds their own.
import icons { Icon }
import locale
import router
import widgets/tabs
import ../../src/access { NoteRights }
import ../../src/borrowing { Note }
import ../../src/logbook { Entry }
import ../../src/retirements
import ./coverage { icon_of }
import ./layout { Shell }
import ./note_card { HistoryLabel, NoteCard }
import ./note_forms { CorrectNoteDialog }
import ./retirement_form { RetireNoteDialog }

view LogbookScreen(mine: Bool = false, before: Text? = none) at "/notes" in Shell {
  live page = await Server.logbook.latest(mine, before)
  live rights = await Server.retirements.my_rights()
  var correcting: Note? = none
  var retiring: Note? = none

  <title>"Latest notes"</title>
  <hgroup>
    <h1>"Latest notes"</h1>
    <p>"What officers have written, newest first. To add a note, look up its ship."</p>
  </hgroup>
  <tabs.Tabs
    id="whose"
    aria-label="Whose notes"
    items={[false, true]}
    selected={mine}
    on.select={router.replace("/notes?mine={value}")}
  >
    view label(is_mine) {
      if is_mine { "Mine" } else { "Everyone's" }
    }
  </tabs.Tabs>
  <tabs.Panel id="whose" class="logbook">
    if @page.items.is_empty() { <p class="empty">"There are no notes here yet."</p> }
    for entry in @page.items key entry.note.id {
      <LogbookEntry
        entry={entry}
        rights={@rights}
        on.correct={@correcting = value}
        on.retire={@retiring = value}
      />
    }
    <nav class="row" aria-label="Pages">
      if before is not none { <a href="/notes?mine={mine}">"Newest notes"</a> }
      if @page.next is some(next) {
        <a href="/notes?mine={mine}&before={next}" class="end">"Older notes"</a>
      }
    </nav>
  </tabs.Panel>
  if @correcting is some(note) {
    <CorrectNoteDialog note={note} on.close={@correcting = none}/>
  }
  if @retiring is some(note) {
    <RetireNoteDialog note={note} on.close={@retiring = none}/>
  }
}

view LogbookEntry(entry: Entry, rights: NoteRights, on.correct: Note, on.retire: Note) {
  live note = entry.note
  live topic = entry.note.observation.topic

  <NoteCard
    note={@note}
    class={if entry.is_history { "past" } else { "own" }}
    rights={rights}
    on.correct={on.correct(value)}
    on.retire={on.retire(value)}
  >
    <p class="note-subject">
      <a href="/ships/{@note.ship_id}">{@note.ship_name}</a>
      <span class="badge"><Icon name={icon_of(@topic)}/>{@topic.label}</span>
      if not entry.borrowed_by.is_empty() {
        <span class="borrowers source-borrowed">
          "Borrowed by {locale.list(entry.borrowed_by)}"
        </span>
      }
    </p>
    if entry.is_history { <HistoryLabel note={@note}/> }
  </NoteCard>
}
