// One sister group, with what each ship's briefing has on each topic.
import calls
import icons { Icon }
import router
import extra/data_table
import widgets/dialog
import ../../share/topics { Topic }
import ../../src/account
import ../../src/groups { Group }
import ../../src/register { Listing, Overview }
import ./coverage { CoverageCell, CoverageKey }
import ./group_forms { AddSisterForm, CorrectGroupDialog }
import ./layout { Shell }
import ./ship_link { ShipLink }

view GroupScreen(id: Text) at "/groups/{id}" in Shell {
  live group = await Server.groups.one(id)
  live members = await Server.register.of_group(id)
  live is_editor = await Server.account.is_editor()
  live design = @group.design

  <title>{@design.name}</title>
  <header>
    <hgroup>
      <h1>{@design.name}</h1>
      <p>
        "Sister group of {@members.size.with_noun("ship", "ships")}"
        if not @design.yard.is_blank() { " · {@design.yard}" }
      </p>
    </hgroup>
    if @is_editor { <EditorButtons group={@group}/> }
  </header>
  if not @design.description.is_blank() { <p class="note-text">{@design.description}</p> }
  <Members group_id={id} members={@members} is_editor={@is_editor}/>
  if not @members.is_empty() { <CoverageKey/> }
  if @is_editor { <AddSisterForm group_id={id}/> }
}

view EditorButtons(group: Group) {
  live decision = calls.deciding_on(group)
  var is_correcting = false

  fn dissolve() {
    detail = "Its ships keep their own notes and refits, and stop borrowing from each other."
    if await dialog.confirm(
      "Dissolve {group.design.name}?",
      detail,
      "Dissolve",
      is_destructive: true,
    ) {
      await Server.groups.dissolve(@decision.seen)
      router.replace("/groups")
    }
  }

  <button class="ghost" on.click={await dissolve()}>"Dissolve the group"</button>
  <button on.click={@is_correcting = true}>"Edit the group"</button>
  if @is_correcting {
    <CorrectGroupDialog group={group} on.close={@is_correcting = false}/>
  }
}

view Members(group_id: Text, members: List<Overview>, is_editor: Bool) {
  live columns = columns_for(is_editor)
  live table = data_table.table(members, row => row.ship.id, @columns)

  <data_table.Table table={@table} label="Ships" empty="No ship is in this group yet.">
    view cell(row, field) {
      if row.coverage.first_where(it => it.topic.name == field) is some(covered) {
        <CoverageCell covered={covered}/>
      } else if field == "actions" {
        <TakeOutButton group_id={group_id} ship={row.ship}/>
      } else {
        <ShipLink id={row.ship.id} particulars={row.ship.particulars}/>
      }
    }
  </data_table.Table>
  if @table.page_count > 1 { <data_table.Footer table={@table}/> }
}

fn columns_for(is_editor: Bool) -> List<data_table.Column> {
  var columns: List<data_table.Column> = [data_table.column("ship.particulars.name", "Ship")]
  for topic in Topic.all {
    columns.push(data_table.column(topic.name, topic.label, has_data: false))
  }

  if is_editor { columns.push(data_table.actions_column("Take out")) }
  columns
}

view TakeOutButton(group_id: Text, ship: Listing) {
  live name = ship.particulars.name

  fn take_out() {
    detail = "She will stop borrowing these ships' notes, and they will stop borrowing hers."
    if await dialog.confirm("Take {@name} out of the group?", detail, "Take her out") {
      await Server.groups.remove_ship(group_id, ship.id)
    }
  }

  <button
    class="ghost icon"
    aria-label="Take out {@name}"
    data-tip="Take out of the group"
    on.click={await take_out()}
  >
    <Icon name={icons.x}/>
  </button>
}
