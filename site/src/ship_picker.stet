// A field that finds ships as the register does, for a form that needs several.
import extra/data_table { Query }
import widgets/combobox
import ../../src/register { Listing }
import ./ship_search { only_match }

// Those in `taken_ids` are still listed, so that Enter finds just the matches that it would in the
// register.
pub view ShipPicker(edit typed: Text, taken_ids: [Text], on.pick: Listing, ...input) {
  live found = Server.register.search(Query { search: @typed })
  live ships = @found?.rows.map(row => row.ship) else []
  live taken = @ships.filter(ship => taken_ids.has(ship.id))
  live list = combobox.choices(@ships, disabled: @taken, on.pick: pick(value))

  fn pick(ship: Listing) {
    if taken_ids.has(ship.id) { return }
    on.pick(ship)
    @typed = ""
    @list.close()
  }

  // Unless the arrows have chosen a ship, a Combobox would close its list on Enter and send the
  // form.
  fn press(key: KeyEvent) {
    if key.key != "Enter" or @list.active is not none {
      _ = @list.press(key)
      return
    }

    key.prevent_default()
    if @found is some(found) and only_match(found, @typed) is some(ship) { pick(ship) }
  }

  <input
    class="ship-picker"
    role="combobox"
    aria-label="Add a ship"
    aria-autocomplete="list"
    aria-expanded={@list.is_showing}
    aria-controls={@list.id}
    aria-activedescendant={@list.active_id}
    autocomplete="off"
    placeholder="Add a ship by name or IMO number"
    data-never-store=""
    value={edit @typed}
    on.input={@list.start_over()}
    on.keydown={press(event)}
    on.blur={@list.close()}
    ...
  />
  <combobox.Listbox
    list={@list}
    no_options={if @found is none { "Searching…" } else { "No ship in the register matches." }}
  >
    view heading(_, at) {
      if at == 0 and @found is some(found) and found.total > found.rows.size {
        <p class="more-ships muted">
          "The first {found.rows.size} of {found.total}. Type more to see others."
        </p>
      }
    }
    view row(ship) { {describe(ship, taken_ids.has(ship.id))} }
  </combobox.Listbox>
}

fn describe(ship: Listing, is_taken: Bool) -> Text {
  var text: Text = "{ship.particulars.name}, IMO {ship.particulars.imo}"
  if not ship.particulars.former_names.is_blank() {
    text.add(" · ex {ship.particulars.former_names}")
  }

  if is_taken { text.add(" · already added") }
  text
}
