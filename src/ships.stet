// The register of ships.
import calls
import server/backend { Tx, User }
import ../share/particulars { Particulars }
import ./state { State }

pub data Ship { key id: Text, particulars: Particulars }

export query list(_user: User, db: State) -> List<Ship> {
  db.ships.all().map(row => Ship { id: row.key(), particulars: row.value().particulars })
}

// Any officer may add a ship, since one can turn up at the ice edge while the editor is asleep.
export mutation add(_user: User, edit db: State, edit tx: Tx, particulars: Particulars) -> Text {
  id = tx.new_id()
  check_imo_is_free(db, id, particulars.imo)
  db.ships.insert(id, state.Ship { particulars })
  id
}

fn check_imo_is_free(db: State, id: Str, imo: Str) {
  (holder_id, holder) = db.ships.find(it => it.imo, imo) else return
  if holder_id != id {
    name = holder.particulars.name
    fail calls.invalid("IMO {imo} is already in the register, as {name}.", field: "imo")
  }
}
