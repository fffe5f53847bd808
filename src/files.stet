// Reads from the store what borrowing.stet decides on.
import server/backend { User }
import server/private_rows { Private }
import ./access
import ./account
import ./borrowing { Note, ShipFile }
import ./state { EntryKey, State }

pub fn of_ship(db: State, user: User, id: Str) -> ShipFile {
  name = access.ship(db, user, id).particulars.name
  notes =
    db.notes.all().under(id).to_list().map(((key, stored)) => note(db, user, name, key, stored))
  refits = db.refits.all().under(id).values().map(refit => refit.work)
  ShipFile { id, name, notes, refits }
}

// The files of the other ships in her group.
pub fn of_sisters(db: State, user: User, id: Str) -> List<ShipFile> {
  group_id = access.ship(db, user, id).group_id else return []
  members = db.ships.all_with_key(it => it.group, group_id).keys()
  members.filter(other => other != id).map(other => of_ship(db, user, other))
}

fn note(db: State, user: User, ship_name: Str, key: EntryKey, stored: Private<state.Note>) -> Note {
  saved = access.read_note(user, stored)
  Note {
    id: key.1,
    ship_id: key.0,
    ship_name,
    author: account.name_of(db, stored.owner),
    is_mine: access.is_author(user, stored),
    observation: saved.observation,
    corrected: saved.corrected,
  }
}
