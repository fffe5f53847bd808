// The form for a ship's particulars.
import editing { Draft }
import router
import ../../share/particulars { IceClass, Kind, Particulars }
import ../../src/ships { Ship }
import ./form_dialog { FormDialog }
import ./form_parts { Field, FormButtons }

pub view AddShipDialog(on.close) {
  var draft = Draft<Particulars>.blank()

  <FormDialog form_id="ship-form" aria-label="Add a ship" on.close={on.close()}>
    <h2>"Add a ship"</h2>
    <form
      id="ship-form"
      edits={edit @draft}
      key="new ship"
      on.submit={
        id = await Server.ships.add(form)
        router.push("/ships/{id}")
      }
    >
      <ShipFields ship={edit @draft}/>
      <FormButtons submit="Add to the register" on.cancel={on.close()}/>
    </form>
  </FormDialog>
}

pub view CorrectShipDialog(ship: Ship, on.close) {
  var draft = Draft.of(ship.particulars)

  <FormDialog form_id="ship-form" aria-label="Correct her particulars" on.close={on.close()}>
    <h2>"Particulars of {ship.particulars.name}"</h2>
    <form
      id="ship-form"
      edits={edit @draft}
      key={ship.id}
      on.submit={
        await Server.ships.correct(ship.id, form)
        on.close()
      }
    >
      <ShipFields ship={edit @draft}/>
      <FormButtons submit="Save" on.cancel={on.close()}/>
    </form>
  </FormDialog>
}

view ShipFields(edit ship: Draft<Particulars>) {
  <div class="fields">
    <Field label="Name" value={edit @ship.name} required autofocus autocomplete="off"/>
    <Field label="IMO number" value={edit @ship.imo} required inputmode="numeric"/>
    <label>
      "Type"
      <select value={edit @ship.kind}>
        for kind in Kind.all { <option value={kind.name}>{kind.label}</option> }
      </select>
    </label>
    <label>
      "Ice class"
      <select value={edit @ship.ice_class}>
        <option value="">"Not known"</option>
        for ice_class in IceClass.all {
          <option value={ice_class.name}>{ice_class.label}</option>
        }
      </select>
    </label>
    <Field label="Call sign" value={edit @ship.call_sign}/>
    <Field label="Flag" value={edit @ship.flag}/>
    <Field label="Length (m)" value={edit @ship.length} inputmode="decimal"/>
    <Field label="Beam (m)" value={edit @ship.beam} inputmode="decimal"/>
    <Field label="Year built" value={edit @ship.built} inputmode="numeric"/>
    <Field label="Former names" value={edit @ship.former_names}/>
  </div>
}
