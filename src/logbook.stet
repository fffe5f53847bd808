// The notes of the whole fleet, most recently written first.
import server/backend { User }
import ./borrowing { Note, ShipFile }
import ./files
import ./standing
import ./state { EntryKey, State }

// `borrowed_by` names the sisters whose briefings have the note.
pub data Entry { note: Note, is_history: Bool, borrowed_by: List<Text> }

// `next` is what to pass as `before` for the following page, if there is one.
pub data Entries { items: List<Entry>, next: Text? }

const page_size = 20

export query latest(user: User, db: State, only_mine: Bool, before: Text?) -> Entries {
  claim if succeeds {
    every item in result.items { agrees_with_briefings(db, user, item) }
  }

  cursor = before else ""
  page = if only_mine {
    mine = db.notes.all_by(it => it.author).under(user.id)
    mine.reversed().page(cursor, page_size, (key, _) => some(copy key))
  } else {
    db.notes.all_by(it => it.id).reversed().page(cursor, page_size, (key, _) => some(copy key))
  }

  Entries { items: page.items.map(key => entry(db, user, key)), next: page.next }
}

// This passes `section` only the files that bear on the one note.
fn entry(db: State, user: User, key: EntryKey) -> Entry {
  claim if succeeds { agrees_with_briefings(db, user, result) }

  (ship_id, id) = key
  ship = files.of_ship(db, user, ship_id)
  note = ship.notes.first_where(it => it.id == id) else panic("a ship's file has all her notes")
  topic = note.observation.topic
  sisters = files.of_sisters(db, user, ship_id)
  borrowers = sisters.filter(sister => borrows(sister, ship, note))
  prove every sister in sisters {
    borrows(sister, ship, note) == (standing.of_note(db, key, sister.id) is :borrowed)
  } by {
    borrows_by_the_rules(db, user, sister, ship, note)
  }

  Entry {
    note,
    is_history: borrowing.section(topic, ship, []).history.has(note),
    borrowed_by: borrowers.map(sister => sister.name).sorted(),
  }
}

fn borrows(sister: ShipFile, lender: ShipFile, note: Note) -> Bool {
  borrowing.section(note.observation.topic, sister, [with_only(lender, note)]).borrowed.has(note)
}

// Her other notes don't affect whether this one is lent, and she may have thousands.
fn with_only(lender: ShipFile, note: Note) -> ShipFile {
  ShipFile {
    id: lender.id,
    name: lender.name,
    imo: lender.imo,
    notes: [copy note],
    refits: lender.refits,
  }
}

proof fn borrows_by_the_rules(
  db: State,
  user: User,
  sister: ShipFile,
  lender: ShipFile,
  note: Note,
) {
  require files.is_faithful(db, user, sister) and files.is_faithful(db, user, lender)
  require files.are_sisters(db, lender.id, sister.id) and lender.notes.has(note)
  claim borrows(sister, lender, note)
    == (standing.of_note(db, (lender.id, note.id), sister.id) is :borrowed)

  topic = note.observation.topic
  standing.file_agrees(db, user, sister, topic)
  standing.file_agrees(db, user, lender, topic)
  prove standing.observation(db, (lender.id, note.id)) == note.observation
  prove borrowing.section(topic, sister, [with_only(lender, note)]).own.is_empty()
    == standing.has_gap(db, sister.id, topic)
}

// Briefings are proved to go by `standing.of_note` too.
spec fn agrees_with_briefings(db: State, user: User, entry: Entry) -> Bool {
  key = (entry.note.ship_id, entry.note.id)
  files.is_note_as_saved(db, user, entry.note)
    and entry.is_history == (standing.of_note(db, key, key.0) is :history)
    and (every name in entry.borrowed_by {
      any id: Text {
        db.ships.row(id)?.particulars.name == name and standing.of_note(db, key, id) is :borrowed
      }
    })
    and every id: Text {
      if db.ships.row(id) is some(ship) and standing.of_note(db, key, id) is :borrowed {
        entry.borrowed_by.has(ship.particulars.name)
      }
    }
}
