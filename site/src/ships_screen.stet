// The first screen, where an officer looks up an approaching ship.
import icons { Icon }
import router
import extra/data_table { Query }
import ../../src/register { Overview }
import ./coverage { CoverageKey, CoverageMarks }
import ./layout { Shell }
import ./ship_forms { AddShipDialog }
import ./ship_link { ShipLink }
import ./ship_search { only_match }

view ShipsScreen(
  edit search: Text = "",
  edit sort: Text = "",
  edit page: Int = 1,
  edit size: Int = 25,
) at "/" in Shell {
  live query = Query { search: @search, sort: @sort, page: @page, page_size: @size }
  live found = await Server.register.search(Query {
    search: @search,
    sort: @sort,
    page: @page,
    page_size: @size,
  })

  live columns = [
    data_table.column("name", "Ship"),
    data_table.column("kind", "Type", cell_class: "wide-only"),
    data_table.column("group", "Sister group"),
    data_table.column("coverage", "Notes", sortable: false),
  ]
  live table = data_table.table(
    @found.rows,
    row => row.ship.id,
    @columns,
    @query,
    default_sort: "name",
    server_total: @found.total,
    is_loading: @found.query != @query,
    on.query: (@search, @sort, @page, @size) =
      (value.search, value.sort, value.page, value.page_size),
  )
  var is_adding = false

  fn open_only_match(typed: Str) {
    if only_match(@found, typed) is some(ship) { router.push("/ships/{ship.id}") }
  }

  <title>"Ships"</title>
  <header>
    <hgroup>
      <h1>"Which ship is approaching?"</h1>
      <p>"Find her by name, former name, IMO number or call sign."</p>
    </hgroup>
    <button on.click={@is_adding = true}><Icon name={icons.plus}/>"Add a ship"</button>
  </header>
  <div class="lookup">
    <data_table.Search
      table={@table}
      label="Search ships"
      autofocus
      on.keydown.enter={open_only_match(value)}
    />
  </div>
  <data_table.Table table={@table} label="Ships" empty="The register is empty. Add the first ship.">
    view cell(row, field) { <Cell row={row} field={field}/> }
  </data_table.Table>
  <data_table.Footer table={@table}/>
  if not @found.rows.is_empty() { <CoverageKey/> }
  if @is_adding { <AddShipDialog on.close={@is_adding = false}/> }
}

view Cell(row: Overview, field: Str) {
  live particulars = row.ship.particulars

  match field {
    "name" => <ShipLink id={row.ship.id} particulars={@particulars} class="row-link"/>
    "kind" => <div>
      {@particulars.kind.label}
      if @particulars.ice_class is some(ice_class) { <small>"Ice class {ice_class.label}"</small> }
    </div>
    "group" => if row.ship.group.is_empty() {
      <span class="muted">"None"</span>
    } else {
      "{row.ship.group}"
    }
    else => <CoverageMarks topics={row.coverage}/>
  }
}
