// The first screen, where an officer looks up an approaching ship.
import fields
import icons { Icon }
import extra/data_table { Query }
import ../../src/ships { Ship }
import ./layout { Shell }
import ./ship_forms { AddShipDialog }

// The table searches and sorts by these fields, so they hold what's shown.
data Row { id: Text, name: Text, former_names: Text, imo: Text, call_sign: Text, kind: Text }

Row is fields.Fields

fn Row.new(ship: Ship) -> Row {
  particulars = ship.particulars
  Row {
    id: ship.id,
    name: particulars.name,
    former_names: particulars.former_names,
    imo: "IMO {particulars.imo}",
    call_sign: particulars.call_sign,
    kind: particulars.kind.label,
  }
}

view ShipsScreen(edit search: Text = "", edit sort: Text = "", edit page: Int = 1) at "/" in Shell {
  live register = await Server.ships.list()
  live rows = @register.map(ship => Row(ship))
  live columns = [
    data_table.column("name", "Ship", also_shows: ["former_names"]),
    data_table.column("imo", "Number", also_shows: ["call_sign"]),
    data_table.column("kind", "Type"),
  ]
  live query = Query { search: @search, sort: @sort, page: @page }
  live table = data_table.table(
    @rows,
    row => row.id,
    @columns,
    @query,
    default_sort: "name",
    on.query: (@search, @sort, @page) = (value.search, value.sort, value.page),
  )
  var is_adding = false

  <title>"Ships"</title>
  <header>
    <hgroup>
      <h1>"Which ship is approaching?"</h1>
      <p>"Find her by name, former name, IMO number or call sign."</p>
    </hgroup>
    <button on.click={@is_adding = true}><Icon name={icons.plus}/>"Add a ship"</button>
  </header>
  <data_table.Search table={@table} label="Search ships" autofocus/>
  <data_table.Table table={@table} label="Ships" empty="The register is empty. Add the first ship.">
    view cell(row, field) {
      match field {
        "name" => {
          <a class="row-link" href="/ships/{row.id}"><strong>{row.name}</strong></a>
          if not row.former_names.is_blank() { <small>"ex {row.former_names}"</small> }
        }
        "imo" => { {row.imo} <small>{row.call_sign}</small> }
        else => "{@table.cell_text(row, field)}"
      }
    }
  </data_table.Table>
  <data_table.Footer table={@table}/>
  if @is_adding { <AddShipDialog on.close={@is_adding = false}/> }
}
