// A ship's particulars, beside her briefing.
import calls
import router
import widgets/dialog
import ../../share/particulars { Particulars }
import ../../src/ships { Ship }
import ./ship_forms { CorrectShipDialog }

// `may_remove` is false for a ship that the server would keep.
pub view ParticularsPanel(ship: Ship, is_editor: Bool, may_remove: Bool) {
  live decision = calls.deciding_on(ship)
  var is_correcting = false

  fn remove() {
    question = "Remove {ship.particulars.name} from the register?"
    if await dialog.confirm(question, accept: "Remove", is_destructive: true) {
      await Server.ships.remove(@decision.seen)
      router.replace("/")
    }
  }

  <section class="panel" id="particulars">
    <header>
      <h2>"Particulars"</h2>
      if is_editor {
        <button
          class="ghost small"
          aria-label="Correct her particulars"
          on.click={@is_correcting = true}
        >
          "Correct"
        </button>
      }
    </header>
    <dl class="facts">
      for (label, value) in facts(ship.particulars) key label {
        <div><dt>{label}</dt><dd class.muted={value is none}>{value else "Not known"}</dd></div>
      }
    </dl>
    if is_editor and may_remove {
      <button class="small" on.click={await remove()}>"Remove from the register"</button>
    }
    if @is_correcting {
      <CorrectShipDialog ship={ship} on.close={@is_correcting = false}/>
    }
  </section>
}

fn facts(ship: Particulars) -> List<(Text, Text?)> {
  [
    ("Ice class", ship.ice_class.map(it => Text(it.label))),
    ("Built", ship.built.map(year => "{year}")),
    ("Length", ship.length.map(meters => "{meters} m")),
    ("Beam", ship.beam.map(meters => "{meters} m")),
    ("Flag", if ship.flag.is_blank() { none } else { ship.flag }),
  ]
}
