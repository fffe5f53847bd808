// What a convoy's briefing says on one topic.
import icons { Icon }
import ../../src/convoy_briefings { Caution, ConvoySection, Hiding, Member }
import ./coverage { icon_of }
import ./note_actions { note_actions }
import ./note_card { NoteCard }

pub view ConvoyTopic(section: ConvoySection, actions: note_actions) {
  live topic = section.topic

  <section class="topic" id="topic-{@topic.name}">
    <header><h2><Icon name={icon_of(@topic)}/>{@topic.label}</h2></header>

    // What's missing goes above the cautions, since a long list could push it out of sight.
    if section.cautions.is_empty() { <p class="gap">"No cautions are in use on this topic."</p> }
    if not section.silent.is_empty() { <SilentShips ships={section.silent}/> }
    if not section.hiding.is_empty() { <HiddenCautionTotals totals={section.hiding}/> }
    for caution in section.cautions key caution.note.id {
      <NoteCard
        note={caution.note}
        actions={actions}
        class={if caution.uses.any(use => use.is_own) { "own" } else { "borrowed" }}
      >
        <CautionLabel caution={caution}/>
      </NoteCard>
    }
  </section>
}

view SilentShips(ships: [Member]) {
  <p class="silent">
    <strong>"No notes are in use for "</strong>
    for at, ship in ships {
      if at > 0 { ", " }
      <MemberLink ship={ship}/>
    }
  </p>
}

view HiddenCautionTotals(totals: [Hiding]) {
  <ul class="hidden-cautions source-borrowed">
    for total in totals key total.ship.id {
      <li>
        <Icon name={icons.triangle_alert}/>
        <span>
          <MemberLink ship={total.ship}/>
          " has {total.count.with_noun("caution", "cautions")} on her sisters, which her own notes hide."
        </span>
      </li>
    }
  </ul>
}

// It's all one element, so that all of it is printed again if the caution runs on to another sheet.
view CautionLabel(caution: Caution) {
  live note = caution.note
  live is_crowded = caution.uses.sum(use => use.ship.name.char_count()) > 200

  <p class="note-label">
    <span class="uses" class.crowded={@is_crowded}>
      <span class="observed">
        "Observed on "
        <a href="/ships/{@note.ship_id}">{@note.ship_name}</a>
        ", IMO {@note.ship_imo}."
      </span>
      for use in caution.uses key use.ship.id {
        <span class="use" class.source-own={use.is_own} class.source-borrowed={not use.is_own}>
          "{placed(use.ship)}: {if use.is_own { "her own" } else { "borrowed" }}"
        </span>
      }
    </span>
  </p>
}

view MemberLink(ship: Member) { <a href="/ships/{ship.id}">{placed(ship)}</a> }

fn placed(ship: Member) -> Text { "{ship.place}. {ship.name}" }
