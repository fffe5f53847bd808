// The editor's forms for sister groups.
import editing { Draft }
import router
import widgets/combobox
import ../../share/entries { Design }
import ../../src/groups { Group }
import ../../src/register
import ./form_dialog { FormDialog }
import ./form_parts { Field, FormButtons }

pub view CreateGroupDialog(on.close) {
  var draft = Draft<Design>.blank()

  <FormDialog form_id="group-form" aria-label="New sister group" on.close={on.close()}>
    <h2>"New sister group"</h2>
    <form
      id="group-form"
      edits={edit @draft}
      key="new group"
      on.submit={
        id = await Server.groups.create(form)
        router.push("/groups/{id}")
      }
    >
      <DesignFields design={edit @draft}/>
      <FormButtons submit="Create the group" on.cancel={on.close()}/>
    </form>
  </FormDialog>
}

pub view CorrectGroupDialog(group: Group, on.close) {
  var draft = Draft.of(group.design)

  <FormDialog form_id="group-form" aria-label="Edit the group" on.close={on.close()}>
    <h2>"Edit the group"</h2>
    <form
      id="group-form"
      edits={edit @draft}
      key={group.id}
      on.submit={
        await Server.groups.correct(group.id, form)
        on.close()
      }
    >
      <DesignFields design={edit @draft}/>
      <FormButtons submit="Save" on.cancel={on.close()}/>
    </form>
  </FormDialog>
}

view DesignFields(edit design: Draft<Design>) {
  <Field
    label="Name of the design"
    value={edit @design.name}
    required
    autofocus
    autocomplete="off"
  />
  <Field label="Yard and years" value={edit @design.yard}/>
  <div>
    <label>
      "What the ships have in common" <textarea value={edit @design.description}></textarea>
    </label>
  </div>
}

pub view AddSisterForm(group_id: Text) {
  var typed = ""
  live found = Server.register.without_group(@typed)
  live options = @found.map(ships => {
    ships.map(ship => combobox.Option {
      value: ship.id,
      label: "{ship.particulars.name}, IMO {ship.particulars.imo}",
    })
  })

  // allow(unchecked-edit): the field starts blank, and the server refuses a ship that has a group.
  <form
    class="card add-sister"
    on.submit={
      await Server.groups.add_ship(group_id, form)
      form.reset()
      @typed = ""
    }
  >
    <div>
      <label>
        "Add a ship that was built to this design"
        <combobox.SearchableSelect
          name="ship_id"
          options={@options}
          placeholder="Name or IMO number"
          no_options="No ship without a group matches."
          required
          on.search={@typed = value}
        />
      </label>
    </div>
    <button class="primary">"Add to the group"</button>
  </form>
}
