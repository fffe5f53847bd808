// The one briefing that an officer reads as a ship approaches.
import icons { Icon }
import ../../share/particulars { Particulars }
import ../../share/topics { Topic }
import ../../src/account
import ../../src/briefings
import ../../src/retirements
import ./caution_text_panel { CautionTextPanel }
import ./coverage { CoverageTiles }
import ./layout { Shell }
import ./note_actions { NoteDialogs, note_actions }
import ./note_forms { WriteNoteDialog }
import ./particulars_panel { ParticularsPanel }
import ./refits_panel { RefitsPanel }
import ./sisters_panel { SistersPanel }
import ./staleness { BriefingCheck }
import ./topic_section { TopicSection }

view BriefingScreen(id: Text) at "/ships/{id}" in Shell {
  live briefing = await Server.briefings.of_ship(id)
  live is_editor = await Server.account.is_editor()
  live rights = await Server.retirements.my_rights()
  live actions = note_actions(@rights)
  live ship = @briefing.ship.particulars
  var is_text_open = false
  var is_writing = false
  var topic: Topic? = none

  fn write(chosen: Topic?) { (@is_writing, @topic) = (true, chosen) }

  <title>{@ship.name}</title>
  <BriefingCheck shown={@briefing} fetch={() => await Server.briefings.of_ship(id)}/>
  <header>
    <hgroup>
      <h1>{@ship.name}</h1>
      <p>{identity(@ship)}</p>
    </hgroup>
    <button
      class="ghost"
      aria-expanded={@is_text_open}
      on.click={@is_text_open = not @is_text_open}
    >
      <Icon name={icons.clipboard_list}/>"Cautions as text"
    </button>
    <button class="ghost wide-only" on.click={Window.print()}>
      <Icon name={icons.printer}/>"Print"
    </button>
    <button class="primary" on.click={write(none)}>
      <Icon name={icons.pen_line}/>"Write a note"
    </button>
  </header>
  if @is_text_open { <CautionTextPanel briefing={@briefing}/> }
  <CoverageTiles topics={@briefing.coverage}/>
  <div class="with-aside">
    <div>
      for section in @briefing.sections {
        <TopicSection
          section={section}
          sisters={@briefing.sisters}
          actions={@actions}
          on.write={write(section.topic)}
        />
      }
    </div>
    <aside class="stack">
      <ParticularsPanel
        ship={@briefing.ship}
        is_editor={@is_editor}
        may_remove={@briefing.is_removable}
      />
      <SistersPanel briefing={@briefing}/>
      <RefitsPanel briefing={@briefing} is_editor={@is_editor}/>
    </aside>
  </div>
  if @is_writing {
    <WriteNoteDialog
      ship_id={id}
      ship_name={@ship.name}
      topic={@topic}
      on.close={@is_writing = false}
    />
  }
  <NoteDialogs actions={@actions}/>
}

fn identity(ship: Particulars) -> Text {
  var parts: List<Text> = [ship.kind.label, "IMO {ship.imo}", ship.call_sign]
  if not ship.former_names.is_blank() { parts.push("ex {ship.former_names}") }
  parts.filter(part => not part.is_blank()).join(" · ")
}
