// Writing, correcting and withdrawing notes.
import calls { Edit, Seen }
import server/backend { Tx, User }
import server/private_rows { Private }
import ../share/entries { Observation }
import ../share/particulars { Remark }
import ./access
import ./calendar
import ./standing
import ./state { Note, State }

// The icebreaker in their latest note, which saves typing it again all winter.
export query my_icebreaker(user: User, db: State) -> Remark {
  latest = db.notes.all_by(it => it.author).under(user.id).reversed().limit(1).values()
  stored = latest.first() else return ""
  access.read_note(user, stored).observation.icebreaker
}

// Returns the note's id.
export mutation write(
  user: User,
  edit db: State,
  edit tx: Tx,
  ship_id: Text,
  observation: Observation,
) -> Text {
  claim succeeds
    == (old db.ships.row(ship_id) is not none
      and observation.observed <= calendar.today(old tx.now))
  claim if succeeds {
    standing.saved_note(db, (ship_id, result)) == Note { observation }
      and db.notes.differs_only_at(old db.notes, (ship_id, result))
  }

  _ = access.ship(db, user, ship_id)
  calendar.check_not_future(observation.observed, tx.now, field: "observed")
  id = tx.new_id()
  db.notes.insert((ship_id, id), Private(tx.user_id, Note { observation }))
  id
}

export mutation correct(
  user: User,
  edit db: State,
  edit tx: Tx,
  ship_id: Text,
  id: Text,
  change: Edit<Observation>,
) -> Observation {
  // `over` gives what was typed, and refuses it if the note isn't as its author last saw it.
  spec key = (ship_id, id)
  claim succeeds
    == (old db.notes.row(key)?.owner == old tx.user_id
      and standing.observation(old db, key) is some(was)
      and change.over(was) returns typed
      and (typed == was or typed.observed <= calendar.today(old tx.now)))
  claim if succeeds and standing.observation(old db, key) is some(was) {
    result == change.over(was)
      and if result == was {
        identical(db.notes, old db.notes)
      } else {
        standing.saved_note(db, key) == Note { observation: result, corrected: old tx.now }
          and db.notes.differs_only_at(old db.notes, key)
      }
  }

  claim identical(db.retirements, old db.retirements)

  stored = access.own_note(db, tx, (ship_id, id))
  saved = access.read_note(user, stored).observation
  observation = change.over(saved)

  // Readers are told that a note was corrected, so saving the form as it was mustn't count.
  if observation == saved { return observation }
  calendar.check_not_future(observation.observed, tx.now, field: "observed")
  db.notes.put((ship_id, id), Private(tx.user_id, Note { observation, corrected: tx.now }))
  observation
}

export mutation withdraw(
  user: User,
  edit db: State,
  edit tx: Tx,
  ship_id: Text,
  id: Text,
  seen: Seen<Observation>,
) {
  spec key = (ship_id, id)
  claim succeeds
    == (old db.notes.row(key)?.owner == old tx.user_id
      and standing.observation(old db, key) == seen.value)
  claim if succeeds {
    db.notes.row(key) is none and db.notes.differs_only_at(old db.notes, key)
  }

  claim db.retirements.differs_only_at(old db.retirements, key)

  stored = access.own_note(db, tx, (ship_id, id))
  seen.check_unchanged(access.read_note(user, stored).observation)
  db.notes.remove((ship_id, id))
  db.retirements.remove((ship_id, id))
}
