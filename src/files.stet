// Reads from the store what borrowing.stet decides on.
import calls
import server/backend { User }
import server/private_rows { Private }
import ../share/entries { Work }
import ../share/particulars { Particulars }
import ./access
import ./account
import ./borrowing { Note, Retirement, ShipFile }
import ./state { EntryKey, State }

pub fn of_ship(db: State, user: User, id: Str) -> ShipFile {
  claim succeeds == (db.ships.row(id) is not none)
  claim if succeeds { result.id == id and is_faithful(db, user, result) }

  ship = access.ship(db, user, id).particulars
  notes = notes_of(db, user, id, ship)
  ShipFile { id, name: ship.name, imo: ship.imo, notes, refits: refits_of(db, id) }
}

fn notes_of(db: State, user: User, id: Str, ship: Particulars) -> List<Note> {
  claim if db.ships.row(id)?.particulars == ship { are_her_notes(db, user, id, result) }

  db.notes.all().under(id).to_list().map(((key, stored)) => note(db, user, ship, key, stored))
}

fn refits_of(db: State, id: Str) -> List<Work> {
  claim are_her_refits(db, id, result)

  db.refits.all().under(id).to_list().map(((_, refit)) => refit.work)
}

// The files of the other ships in her group.
pub fn of_sisters(db: State, user: User, id: Str) -> List<ShipFile> {
  claim succeeds == (db.ships.row(id) is not none)
  claim if succeeds { are_her_sisters(db, user, id, result) }

  group_id = access.ship(db, user, id).group_id else return []
  members = db.ships.all_with_key(it => it.group, group_id).keys()
  members.filter(other => other != id).map(other => of_ship(db, user, other))
}

pub fn note_at(db: State, user: User, key: EntryKey) -> Note {
  claim succeeds == (db.ships.row(key.0) is not none and db.notes.row(key) is not none)
  claim if succeeds {
    (result.ship_id, result.id) == key and is_note_as_saved(db, user, result)
  }

  stored = db.notes.get(key) else fail calls.not_found("That note has been withdrawn.")
  note(db, user, access.ship(db, user, key.0).particulars, key, stored)
}

fn note(
  db: State,
  user: User,
  ship: Particulars,
  key: EntryKey,
  stored: Private<state.Note>,
) -> Note {
  saved = access.read_note(user, stored)
  Note {
    id: key.1,
    ship_id: key.0,
    ship_name: ship.name,
    ship_imo: ship.imo,
    author_id: stored.owner,
    author: account.name_of(db, stored.owner),
    is_mine: access.is_author(user, stored),
    observation: saved.observation,
    corrected: saved.corrected,
    retirement: retirement(db, key),
  }
}

pub fn retirement(db: State, key: EntryKey) -> Retirement? {
  saved = try db.retirements.get(key)
  Retirement { editor: account.name_of(db, saved.editor_id), day: saved.day, reason: saved.reason }
}

// ## The words that the claims use

// The file has her name and number, each of her notes once, each of her refits, and nothing else.
pub spec fn is_faithful(db: State, user: User, file: ShipFile) -> Bool {
  db.ships.row(file.id)?.particulars.name == file.name
    and db.ships.row(file.id)?.particulars.imo == file.imo
    and are_her_notes(db, user, file.id, file.notes)
    and are_her_refits(db, file.id, file.refits)
}

pub spec fn are_her_notes(db: State, user: User, ship_id: Str, notes: [Note]) -> Bool {
  borrowing.has_no_repeats(notes)
    and notes.map(filed => (filed.ship_id, filed.id)) == note_keys(db, ship_id)
    and (every filed in notes {
      filed.ship_id == ship_id and is_note_as_saved(db, user, filed)
    })
    and every id: Text {
      if db.notes.row((ship_id, id)) is not none {
        any filed in notes { filed.id == id }
      }
    }
}

pub spec fn note_keys(db: State, ship_id: Str) -> [EntryKey] {
  db.notes.all().under(ship_id).to_list().map(row => row.0)
}

pub spec fn are_her_refits(db: State, ship_id: Str, refits: [Work]) -> Bool {
  (every work in refits {
    any key: EntryKey {
      key.0 == ship_id and db.refits.row(key) is some(refit) and identical(refit.work, work)
    }
  })
    and every id: Text {
      if db.refits.row((ship_id, id)) is some(refit) {
        any work in refits { identical(refit.work, work) }
      }
    }
}

// There's one faithful file for each of her sisters, and no other.
pub spec fn are_her_sisters(db: State, user: User, id: Str, sisters: [ShipFile]) -> Bool {
  sisters.all_distinct(sister => sister.id)
    and (every sister in sisters {
      are_sisters(db, id, sister.id) and is_faithful(db, user, sister)
    })
    and every other: Text {
      if are_sisters(db, id, other) {
        any sister in sisters { sister.id == other }
      }
    }
}

// This builds the whole Note, so a field that's added without a default has to be accounted for.
pub spec fn is_note_as_saved(db: State, reader: User, filed: Note) -> Bool {
  db.ships.row(filed.ship_id) is some(ship)
    and db.notes.row((filed.ship_id, filed.id)) is some(stored)
    and stored.read(private_rows.read_as(stored.owner)) is some(saved)
    and filed == Note {
      id: filed.id,
      ship_id: filed.ship_id,
      ship_name: ship.particulars.name,
      ship_imo: ship.particulars.imo,
      author_id: stored.owner,
      author: db.names.row(stored.owner) else "",
      is_mine: stored.owner == reader.id,
      observation: saved.observation,
      corrected: saved.corrected,
      retirement: saved_retirement(db, (filed.ship_id, filed.id)),
    }
}

pub spec fn saved_retirement(db: State, key: EntryKey) -> Retirement? {
  saved = try db.retirements.row(key)
  Retirement { editor: db.names.row(saved.editor_id) else "", day: saved.day, reason: saved.reason }
}

pub spec fn are_sisters(db: State, one_id: Str, other_id: Str) -> Bool {
  one_id != other_id
    and db.ships.row(one_id) is some(one)
    and db.ships.row(other_id) is some(other)
    and one.group_id is not none
    and one.group_id == other.group_id
}
