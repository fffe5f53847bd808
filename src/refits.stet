// Recording, correcting and removing refits. Notes aren't touched, since a briefing works out what
// is history each time. So mending a refit that was entered wrongly also mends its effects.
import calls { Edit, Seen }
import server/backend { Tx, User }
import ../share/entries { Work }
import ./access
import ./calendar
import ./state { EntryKey, State }

pub data Refit { key id: Text, work: Work }

// The latest comes first.
pub fn of_ship(db: State, ship_id: Str) -> List<Refit> {
  rows =
    db.refits.all().under(ship_id).map(row => Refit { id: row.key().1, work: row.value().work })
  rows.sorted_by(refit => refit.work.finished).reversed()
}

// Returns the refit's id.
export mutation record(user: User, edit db: State, edit tx: Tx, ship_id: Text, work: Work) -> Text {
  access.check_editor(tx, "record a refit")
  _ = access.ship(db, user, ship_id)
  calendar.check_not_future(work.finished, tx.now, field: "finished")
  id = tx.new_id()
  db.refits.insert((ship_id, id), state.Refit { work })
  id
}

export mutation correct(
  edit db: State,
  edit tx: Tx,
  ship_id: Text,
  id: Text,
  change: Edit<Work>,
) -> Work {
  access.check_editor(tx, "correct a refit")
  work = change.over(saved_work(db, (ship_id, id)))
  calendar.check_not_future(work.finished, tx.now, field: "finished")
  db.refits.put((ship_id, id), state.Refit { work })
  work
}

export mutation remove(edit db: State, edit tx: Tx, ship_id: Text, id: Text, seen: Seen<Work>) {
  access.check_editor(tx, "remove a refit")
  seen.check_unchanged(saved_work(db, (ship_id, id)))
  db.refits.remove((ship_id, id))
}

fn saved_work(db: State, key: EntryKey) -> Work {
  db.refits.get(key)?.work else fail calls.not_found("That refit has been removed.")
}
