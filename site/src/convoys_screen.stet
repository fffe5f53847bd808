// All the convoys, most recently changed first.
import icons { Icon }
import locale
import extra/data_table
import ../../src/convoys { ListedConvoy }
import ./convoy_forms { MakeConvoyDialog }
import ./layout { Shell }

view ConvoysScreen() at "/convoys" in Shell {
  live all = await Server.convoys.list()
  live columns = [
    data_table.column("name", "Convoy", has_data: false),
    data_table.column("ships", "Ships", has_data: false),
    data_table.column("changed", "Last made or changed", has_data: false),
  ]
  live table = data_table.table(@all, convoy => convoy.id, @columns)
  var is_making = false

  <title>"Convoys"</title>
  <header>
    <hgroup>
      <h1>"Convoys"</h1>
      <p>"Ships that are led together get one briefing, with all of their cautions."</p>
    </hgroup>
    <button class="primary" on.click={@is_making = true}>
      <Icon name={icons.plus}/>"New convoy"
    </button>
  </header>
  <data_table.Table table={@table} label="Convoys" empty="There are no convoys." class="convoys">
    view cell(convoy, field) { <Cell convoy={convoy} field={field}/> }
  </data_table.Table>
  if @table.page_count > 1 { <data_table.Footer table={@table}/> }
  if @is_making { <MakeConvoyDialog on.close={@is_making = false}/> }
}

view Cell(convoy: ListedConvoy, field: Str) {
  match field {
    "name" => <a class="row-link" href="/convoys/{convoy.id}"><strong>{convoy.name}</strong></a>
    "ships" => <ol class="sailing">
      for at, name in convoy.ship_names key at { <li>"{at + 1}. {name}"</li> }
    </ol>
    else => <div>{convoy.changed_by}<small>{locale.date_time(convoy.changed)}</small></div>
  }
}
