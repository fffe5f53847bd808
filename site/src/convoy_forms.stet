// The forms that make a convoy and change one.
import calls
import editing { Draft }
import icons { Icon }
import router
import extra/sortable { Sortable }
import ../../share/particulars { Particulars }
import ../../share/plans { Place, Plan }
import ../../src/convoy_briefings { Row }
import ../../src/convoys { Convoy }
import ../../src/register { Listing }
import ./form_dialog { FormDialog }
import ./form_parts { Field, FormButtons }
import ./order_clash { OrderClash }
import ./ship_picker { ShipPicker }

pub view MakeConvoyDialog(on.close) {
  var draft = Draft<Plan>.blank()
  var search = ""

  <FormDialog form_id="convoy-form" class="roomy" aria-label="New convoy" on.close={on.close()}>
    <h2>"New convoy"</h2>
    <form
      id="convoy-form"
      edits={edit @draft}
      key="new convoy"
      on.submit={
        check_none_waiting(@search)
        id = await Server.convoys.make(form)
        router.push("/convoys/{id}")
      }
    >
      <PlanFields plan={edit @draft} search={edit @search} saved={[]}/>
      <FormButtons submit="Make the convoy" on.cancel={on.close()}/>
    </form>
  </FormDialog>
}

pub view ChangeConvoyDialog(convoy: Convoy, rows: [Row], on.close) {
  var draft = Draft.of(convoy.plan)
  var search = ""

  <FormDialog
    form_id="convoy-form"
    class="roomy"
    aria-label="Change the convoy"
    on.close={on.close()}
  >
    <h2>"Change the convoy"</h2>
    <form
      id="convoy-form"
      edits={edit @draft}
      key={convoy.id}
      on.submit={
        check_none_waiting(@search)
        await Server.convoys.change(convoy.id, form)
        on.close()
      }
    >
      <PlanFields plan={edit @draft} search={edit @search} saved={rows}/>
      <FormButtons submit="Save" on.cancel={on.close()}/>
    </form>
  </FormDialog>
}

// Otherwise a ship that Enter didn't add would be left out of the briefing without a word.
fn check_none_waiting(search: Str) {
  if not search.is_blank() {
    fail calls.invalid("Choose a ship from the list, or clear this.", field: "ship_search")
  }
}

// A plan has only its ships' ids, so their names come from `saved`, or from when they were picked.
view PlanFields(edit plan: Draft<Plan>, edit search: Text, saved: [Row]) {
  var known = Map<Text, Particulars>()
  live ids = @plan.order.map(place => Text(place.ship_id.text()))

  // The form can still have a ship that someone else has taken out.
  task remember_saved {
    restart on saved

    for row in saved { @known[row.ship.id] = row.particulars }
  }

  fn title_of(id: Str) -> Text {
    ship = @known.get(id) else panic("each ship in the form has been saved or picked")
    "{ship.name}, IMO {ship.imo}"
  }

  fn add(ship: Listing) {
    @known[ship.id] = ship.particulars
    @plan.order.push(Draft.of(Place { ship_id: ship.id }))
  }

  fn reorder(move: sortable.Move<Text>) {
    moved = @plan.order.remove(move.from.index)
    @plan.order.insert(move.to.index, moved)
  }

  fn take_out(id: Str) { @plan.order.retain(place => place.ship_id.text() != id) }

  <Field label="Name" value={edit @plan.name} required autofocus autocomplete="off"/>
  <fieldset>
    <legend>"Ships in sailing order"</legend>
    <ShipPicker
      name="ship_search"
      form-part={edit @plan.order}
      typed={edit @search}
      taken_ids={@ids}
      on.pick={add(value)}
    />
    <Sortable
      items={@ids}
      id={id => copy id}
      name={id => title_of(id)}
      label="Sailing order"
      on.move={reorder(value)}
    >
      view row(id) {
        <span class="berth">"{(@ids.find(id) else 0) + 1}. {title_of(id)}"</span>
        <button
          type="button"
          class="ghost icon"
          aria-label="Take out {title_of(id)}"
          on.click={take_out(id)}
        >
          <Icon name={icons.x}/>
        </button>
      }
    </Sortable>
    <small class="muted">
      if @ids.is_empty() {
        "Add 1 to {plans.max_ships} ships, beginning with the first in line."
      } else {
        "To move a ship, drag her, or press her handle and then her new place."
      }
    </small>
    // A stopped form scrolls to its end, so this would be out of sight above a long list.
    <OrderClash
      plan={edit @plan}
      saved={saved.map(row => Place { ship_id: row.ship.id })}
      title_of={id => title_of(id)}
    />
  </fieldset>
}
