// Recording, correcting and removing refits. Notes aren't touched, since a briefing works out what
// is history each time. So mending a refit that was entered wrongly also mends its effects.
import calls { Edit, Seen }
import server/backend { Tx, User }
import ../share/entries { Topics, Work }
import ../share/ticks { Correction }
import ./access
import ./calendar
import ./roles
import ./state { EntryKey, State }

pub data Refit { key id: Text, work: Work }

// The latest comes first.
pub fn of_ship(db: State, ship_id: Str) -> List<Refit> {
  rows =
    db.refits.all().under(ship_id).map(row => Refit { id: row.key().1, work: row.value().work })
  rows.sorted_by(refit => refit.work.finished).reversed()
}

// Returns the refit's id.
export mutation record(user: User, edit db: State, edit tx: Tx, ship_id: Text, work: Work) -> Text {
  claim succeeds
    == (roles.is_editor(old tx.role)
      and old db.ships.row(ship_id) is not none
      and work.finished <= calendar.today(old tx.now))
  claim if succeeds {
    db.refits.row((ship_id, result))?.work == work
      and db.refits.differs_only_at(old db.refits, (ship_id, result))
  }

  access.check_editor(tx, "record a refit")
  _ = access.ship(db, user, ship_id)
  calendar.check_not_future(work.finished, tx.now, field: "finished")
  id = tx.new_id()
  db.refits.insert((ship_id, id), state.Refit { work })
  id
}

export mutation correct(
  edit db: State,
  edit tx: Tx,
  ship_id: Text,
  id: Text,
  change: Edit<Correction>,
) -> Correction {
  spec key = (ship_id, id)
  claim succeeds
    == (roles.is_editor(old tx.role)
      and old db.refits.row(key) is some(was)
      and change.over(Correction.from(was.work)) returns typed
      and not typed.topics.ticked().is_empty()
      and typed.finished <= calendar.today(old tx.now))
  claim if succeeds and old db.refits.row(key) is some(was) {
    result == change.over(Correction.from(was.work))
      and db.refits.row(key)?.work is some(saved)
      and (saved.finished, saved.summary) == (result.finished, result.summary)
      and saved.topics == result.topics.ticked()
      and db.refits.differs_only_at(old db.refits, key)
  }

  access.check_editor(tx, "correct a refit")
  typed = change.over(Correction.from(saved_work(db, (ship_id, id))))
  topics = Topics.of(typed.topics.ticked())
    else fail calls.invalid("Choose the topics that the refit affects.", field: "topics")
  calendar.check_not_future(typed.finished, tx.now, field: "finished")
  work = Work { finished: typed.finished, topics, summary: typed.summary }
  db.refits.put((ship_id, id), state.Refit { work })
  typed
}

export mutation remove(edit db: State, edit tx: Tx, ship_id: Text, id: Text, seen: Seen<Work>) {
  spec key = (ship_id, id)
  claim succeeds == (roles.is_editor(old tx.role) and old db.refits.row(key)?.work == seen.value)
  claim if succeeds {
    db.refits.row(key) is none and db.refits.differs_only_at(old db.refits, key)
  }

  access.check_editor(tx, "remove a refit")
  seen.check_unchanged(saved_work(db, (ship_id, id)))
  db.refits.remove((ship_id, id))
}

fn saved_work(db: State, key: EntryKey) -> Work {
  db.refits.get(key)?.work else fail calls.not_found("That refit has been removed.")
}
