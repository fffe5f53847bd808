// The notes of the whole fleet, most recently written first.
import server/backend { User }
import ./borrowing { Note }
import ./files
import ./state { EntryKey, State }

// `borrowed_by` names the sisters whose briefings have the note.
pub data Entry { note: Note, is_history: Bool, borrowed_by: List<Text> }

// `next` is what to pass as `before` for the following page, if there is one.
pub data Entries { items: List<Entry>, next: Text? }

const page_size = 20

export query latest(user: User, db: State, only_mine: Bool, before: Text?) -> Entries {
  cursor = before else ""
  page = if only_mine {
    mine = db.notes.all_by(it => it.author).under(user.id)
    mine.reversed().page(cursor, page_size, (key, _) => some(copy key))
  } else {
    db.notes.all_by(it => it.id).reversed().page(cursor, page_size, (key, _) => some(copy key))
  }

  Entries { items: page.items.map(key => entry(db, user, key)), next: page.next }
}

// This asks what the briefings would say, so it can't disagree with them.
fn entry(db: State, user: User, key: EntryKey) -> Entry {
  (ship_id, id) = key
  ship = files.of_ship(db, user, ship_id)
  note = ship.notes.first_where(it => it.id == id) else panic("a ship's file has all her notes")
  topic = note.observation.topic
  borrowers = files.of_sisters(db, user, ship_id).filter(sister => {
    borrowing.section(topic, sister, [copy ship]).borrowed.has(note)
  })

  Entry {
    note,
    is_history: borrowing.section(topic, ship, []).history.has(note),
    borrowed_by: borrowers.map(sister => sister.name).sorted(),
  }
}
