// Reads from the store what borrowing.stet decides on.
import server/backend { User }
import server/private_rows { Private }
import ./access
import ./account
import ./borrowing { Note, ShipFile }
import ./state { EntryKey, State }

pub fn of_ship(db: State, user: User, id: Str) -> ShipFile {
  claim if succeeds { result.id == id and is_faithful(db, user, result) }
  claim if succeeds {
    every note_id: Text {
      if db.notes.row((id, note_id)) is not none {
        any filed in result.notes { filed.id == note_id }
      }
    }
  }

  name = access.ship(db, user, id).particulars.name
  notes =
    db.notes.all().under(id).to_list().map(((key, stored)) => note(db, user, name, key, stored))
  refits = db.refits.all().under(id).values().map(refit => refit.work)
  ShipFile { id, name, notes, refits }
}

// The files of the other ships in her group.
pub fn of_sisters(db: State, user: User, id: Str) -> List<ShipFile> {
  claim if succeeds {
    every sister in result {
      are_sisters(db, id, sister.id) and is_faithful(db, user, sister)
    }
  }

  claim if succeeds {
    every other: Text {
      if are_sisters(db, id, other) {
        any sister in result { sister.id == other }
      }
    }
  }

  group_id = access.ship(db, user, id).group_id else return []
  members = db.ships.all_with_key(it => it.group, group_id).keys()
  members.filter(other => other != id).map(other => of_ship(db, user, other))
}

fn note(db: State, user: User, ship_name: Str, key: EntryKey, stored: Private<state.Note>) -> Note {
  saved = access.read_note(user, stored)
  Note {
    id: key.1,
    ship_id: key.0,
    ship_name,
    author: account.name_of(db, stored.owner),
    is_mine: access.is_author(user, stored),
    observation: saved.observation,
    corrected: saved.corrected,
  }
}

// ## The words that the claims use

// The file has only her own notes, under her name, and misses none of her refits.
pub spec fn is_faithful(db: State, user: User, file: ShipFile) -> Bool {
  (every filed in file.notes { filed.ship_id == file.id and is_as_saved(db, user, filed) })
    and every id: Text {
      if db.refits.row((file.id, id)) is some(refit) { file.refits.has(refit.work) }
    }
}

// This builds the whole Note, so a field that's added without a default has to be accounted for.
pub spec fn is_as_saved(db: State, reader: User, filed: Note) -> Bool {
  db.ships.row(filed.ship_id) is some(ship)
    and db.notes.row((filed.ship_id, filed.id)) is some(stored)
    and stored.read(private_rows.read_as(stored.owner)) is some(saved)
    and filed == Note {
      id: filed.id,
      ship_id: filed.ship_id,
      ship_name: ship.particulars.name,
      author: db.names.row(stored.owner) else "",
      is_mine: stored.owner == reader.id,
      observation: saved.observation,
      corrected: saved.corrected,
    }
}

pub spec fn are_sisters(db: State, one_id: Str, other_id: Str) -> Bool {
  one_id != other_id
    and db.ships.row(one_id) is some(one)
    and db.ships.row(other_id) is some(other)
    and one.group_id is not none
    and one.group_id == other.group_id
}
