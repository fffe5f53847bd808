// The one briefing that an officer reads before leading several ships at once.
import calls
import icons { Icon }
import router
import extra/data_table
import widgets/dialog
import ../../src/convoy_briefings { ConvoyBriefing, Row }
import ../../src/convoys { Convoy }
import ../../src/retirements
import ./convoy_forms { ChangeConvoyDialog }
import ./convoy_topic { ConvoyTopic }
import ./coverage { CoverageKey, CoverageMarks }
import ./layout { Shell }
import ./note_actions { NoteDialogs, note_actions }
import ./ship_link { ShipLink }
import ./staleness { BriefingCheck }

view ConvoyScreen(id: Text) at "/convoys/{id}" in Shell {
  live briefing = await Server.convoy_briefings.of_convoy(id)
  live rights = await Server.retirements.my_rights()
  live actions = note_actions(@rights)

  <BriefingCheck shown={@briefing} fetch={() => await Server.convoy_briefings.of_convoy(id)}/>
  if @briefing is some(briefing) {
    <Briefing briefing={briefing}>
      for section in briefing.sections { <ConvoyTopic section={section} actions={@actions}/> }
    </Briefing>
  } else {
    <meta name="http-status" content="404"/>
    <h1>"There's no such convoy."</h1>
    <p>"It may have been ended. "<a href="/convoys">"See the convoys"</a></p>
  }
  <NoteDialogs actions={@actions}/>
}

// `children` is its topics.
view Briefing(briefing: ConvoyBriefing, children: view()) {
  live name = briefing.convoy.plan.name
  var is_changing = false

  <title>{@name}</title>
  <header class="convoy-heading">
    <hgroup>
      <h1>{@name}</h1>
      <p>"Convoy of {briefing.rows.size.with_noun("ship", "ships")}"</p>
    </hgroup>
    <button class="ghost wide-only" on.click={Window.print()}>
      <Icon name={icons.printer}/>"Print"
    </button>
    <EndButton convoy={briefing.convoy}/>
    <button on.click={@is_changing = true}>"Change the convoy"</button>
  </header>
  <Ships rows={briefing.rows}/>
  <CoverageKey/>
  <p class="left-out">
    "Only cautions are shown here. Plain notes and history are left out, and are in each ship's own briefing."
  </p>
  <div class="convoy-topics">children()</div>
  if @is_changing {
    <ChangeConvoyDialog
      convoy={briefing.convoy}
      rows={briefing.rows}
      on.close={@is_changing = false}
    />
  }
}

view EndButton(convoy: Convoy) {
  live decision = calls.deciding_on(convoy)

  fn end() {
    detail = "It will be deleted for everyone. Its ships and their notes stay as they are."
    if await dialog.confirm("End {convoy.plan.name}?", detail, "End it", is_destructive: true) {
      await Server.convoys.end(@decision.seen)
      router.replace("/convoys")
    }
  }

  <button class="ghost" on.click={await end()}>"End the convoy"</button>
}

// No column sorts, since the rows are in sailing order.
view Ships(rows: List<Row>) {
  live columns = [
    data_table.column("ship", "Place and ship", has_data: false),
    data_table.column("ice_class", "Ice class", has_data: false),
    data_table.column("beam", "Beam", has_data: false),
    data_table.column("coverage", "Notes", has_data: false),
  ]
  live table = data_table.table(rows, row => row.ship.id, @columns)

  <data_table.Table table={@table} label="Ships in sailing order" class="convoy-ships">
    view cell(row, field) {
      match field {
        "ship" => <div class="placed">
          <span class="place">"{row.ship.place}."</span>
          <ShipLink id={row.ship.id} particulars={row.particulars}/>
        </div>
        "ice_class" => <Fact value={row.particulars.ice_class.map(it => Text(it.label))}/>
        "beam" => <Fact value={row.particulars.beam.map(meters => "{meters} m")}/>
        else => <CoverageMarks topics={row.coverage} is_captioned={true}/>
      }
    }
  </data_table.Table>
}

view Fact(value: Text?) {
  <span class.muted={value is none}>{value else "Not known"}</span>
}
