// Retiring the note of someone who has left, and restoring it. The note itself isn't touched, so a
// restored one stands as if it had never been retired.
import calls { Seen }
import server/backend { Tx, User }
import ../share/entries { Observation, Reason }
import ./access { NoteRights }
import ./borrowing { Retirement }
import ./calendar
import ./files
import ./roles
import ./standing
import ./state { database, State }

// This can't come with a briefing, since a query that takes `db` doesn't see the accounts.
export query my_rights(user: User) -> NoteRights { access.note_rights(user, database.members()) }

export mutation retire(
  user: User,
  edit db: State,
  edit tx: Tx,
  ship_id: Text,
  id: Text,
  seen: Seen<Observation>,
  reason: Reason,
) {
  spec key = (ship_id, id)
  claim succeeds
    == (roles.is_editor(old tx.role)
      and old db.notes.row(key) is some(saved)
      and (old tx.members).get(saved.owner)?.disabled == true
      and not standing.is_retired(old db, key)
      and standing.observation(old db, key) == seen.value)
  claim if succeeds {
    db.retirements.row(key)
        == state.Retirement { editor_id: old tx.user_id, day: calendar.today(old tx.now), reason }
      and db.retirements.differs_only_at(old db.retirements, key)
  }

  claim identical(db.notes, old db.notes)

  access.check_editor(tx, "retire a note")
  stored = access.leavers_note(db, tx, (ship_id, id))
  if db.retirements.has((ship_id, id)) { fail calls.invalid("That note has already been retired.") }
  seen.check_unchanged(
    access.read_note(user, stored).observation,
    message: "That note has been corrected. Cancel, and read it again.",
  )
  day = calendar.today(tx.now)
  db.retirements.insert((ship_id, id), state.Retirement { editor_id: tx.user_id, day, reason })
}

export mutation restore(
  edit db: State,
  edit tx: Tx,
  ship_id: Text,
  id: Text,
  seen: Seen<Retirement>,
) {
  spec key = (ship_id, id)
  claim succeeds
    == (roles.is_editor(old tx.role) and files.saved_retirement(old db, key) == seen.value)
  claim if succeeds {
    db.retirements.row(key) is none and db.retirements.differs_only_at(old db.retirements, key)
  }

  claim identical(db.notes, old db.notes)

  access.check_editor(tx, "restore a note")
  saved = files.retirement(db, (ship_id, id))
    else fail calls.not_found("That note has been restored or withdrawn.")
  seen.check_unchanged(saved)
  db.retirements.remove((ship_id, id))
}
