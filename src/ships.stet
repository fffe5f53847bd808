// Adding ships to the register, and correcting them.
import calls { Edit, Seen }
import server/backend { Tx, User }
import ../share/particulars { Particulars }
import ./access
import ./state { State }

pub data Ship { key id: Text, particulars: Particulars }

// Any officer may add a ship, since one can turn up at the ice edge while the editor is asleep.
export mutation add(_user: User, edit db: State, edit tx: Tx, particulars: Particulars) -> Text {
  id = tx.new_id()
  check_imo_is_free(db, id, particulars.imo)
  db.ships.insert(id, state.Ship { particulars })
  id
}

export mutation correct(
  user: User,
  edit db: State,
  edit tx: Tx,
  id: Text,
  change: Edit<Particulars>,
) -> Particulars {
  // Her group decides what she and her sisters borrow, so a correction has to leave it alone.
  claim if succeeds and old db.ships.row(id) is some(was) {
    db.ships.row(id)
        == state.Ship { particulars: change.over(was.particulars), group_id: was.group_id }
      and db.ships.differs_only_at(old db.ships, id)
  }

  access.check_editor(tx, "correct a ship's particulars")
  saved = access.ship(db, user, id)
  particulars = change.over(saved.particulars)
  check_imo_is_free(db, id, particulars.imo)
  db.ships.put(id, state.Ship { ..saved, particulars })
  particulars
}

// This is for a ship that was added by mistake. One that's been scrapped stays, since her sisters
// still borrow from her.
export mutation remove(user: User, edit db: State, edit tx: Tx, seen: Seen<Ship>) {
  access.check_editor(tx, "remove a ship")
  id = seen.value.id
  saved = access.ship(db, user, id)
  seen.check_unchanged(Ship { id, particulars: saved.particulars })
  if is_in_a_convoy(db, id) {
    fail calls.invalid("She's in a convoy, so she stays in the register.")
  }

  if not is_removable(db, id, saved) {
    fail calls.invalid("She has notes, refits or a sister group, so she stays in the register.")
  }

  db.ships.remove(id)
}

pub fn is_removable(db: State, id: Str, ship: state.Ship) -> Bool {
  ship.group_id is none
    and db.notes.count_under(id) == 0
    and db.refits.count_under(id) == 0
    and not is_in_a_convoy(db, id)
}

fn is_in_a_convoy(db: State, id: Str) -> Bool { db.convoys.count_by(it => it.ship, id) > 0 }

fn check_imo_is_free(db: State, id: Str, imo: Str) {
  (holder_id, holder) = db.ships.find(it => it.imo, imo) else return
  if holder_id != id {
    name = holder.particulars.name
    fail calls.invalid("IMO {imo} is already in the register, as {name}.", field: "imo")
  }
}
