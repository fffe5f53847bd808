// Writing, correcting and withdrawing notes.
import calls { Edit, Seen }
import server/backend { Tx, User }
import server/private_rows { Private }
import ../share/entries { Observation }
import ../share/particulars { Remark }
import ./access
import ./calendar
import ./state { Note, State }

// The icebreaker in their latest note, which saves typing it again all winter.
export query my_icebreaker(user: User, db: State) -> Remark {
  latest = db.notes.all_by(it => it.author).under(user.id).reversed().limit(1).values()
  stored = latest.first() else return ""
  access.read_note(user, stored).observation.icebreaker
}

// Returns the note's id.
export mutation write(
  user: User,
  edit db: State,
  edit tx: Tx,
  ship_id: Text,
  observation: Observation,
) -> Text {
  _ = access.ship(db, user, ship_id)
  calendar.check_not_future(observation.observed, tx.now, field: "observed")
  id = tx.new_id()
  db.notes.insert((ship_id, id), Private(tx.user_id, Note { observation }))
  id
}

export mutation correct(
  user: User,
  edit db: State,
  edit tx: Tx,
  ship_id: Text,
  id: Text,
  change: Edit<Observation>,
) -> Observation {
  stored = access.own_note(db, tx, (ship_id, id))
  saved = access.read_note(user, stored).observation
  observation = change.over(saved)

  // Readers are told that a note was corrected, so saving the form as it was mustn't count.
  if observation == saved { return observation }
  calendar.check_not_future(observation.observed, tx.now, field: "observed")
  db.notes.put((ship_id, id), Private(tx.user_id, Note { observation, corrected: tx.now }))
  observation
}

export mutation withdraw(
  user: User,
  edit db: State,
  edit tx: Tx,
  ship_id: Text,
  id: Text,
  seen: Seen<Observation>,
) {
  stored = access.own_note(db, tx, (ship_id, id))
  seen.check_unchanged(access.read_note(user, stored).observation)
  db.notes.remove((ship_id, id))
}
