// Who may see and do what. Queries and mutations don't test the caller themselves.
import calls
import server/backend { Tx, User }
import server/members { Members }
import server/private_rows { Private }
import ./roles
import ./state { EntryKey, Note, Ship, State }

// Everyone who has signed in may read every note. Only the server library can make a User, so
// nothing that serves a visitor can call this.
pub fn read_note(_user: User, stored: Private<Note>) -> read Note {
  from stored

  stored.read(private_rows.read_as(stored.owner)) else panic("the reader is for its owner")
}

pub fn is_author(user: User, stored: Private<Note>) -> Bool { stored.owner == user.id }

// Returns a note for its author to change.
pub fn own_note(db: State, tx: Tx, key: EntryKey) -> Private<Note> {
  // The rules would all hold if every correction were refused, so this says exactly when one isn't.
  claim succeeds == (db.notes.row(key) is some(saved) and saved.owner == tx.user_id)

  stored = db.notes.get(key) else fail calls.not_found("That note has been withdrawn.")
  if stored.owner != tx.user_id {
    fail calls.forbidden("Only the officer who wrote a note can correct or withdraw it.")
  }

  stored
}

// Returns a note for an editor to retire.
pub fn leavers_note(db: State, tx: Tx, key: EntryKey) -> Private<Note> {
  stored = db.notes.get(key) else fail calls.not_found("That note has been withdrawn.")
  if tx.members.get(stored.owner)?.disabled != true {
    fail calls.forbidden("A note can be retired only while its author's account is disabled.")
  }

  stored
}

// What someone may do to other people's notes. They may retire those by the `leaver_ids`.
pub data NoteRights { may_restore: Bool, leaver_ids: List<Text> }

// An officer isn't told whose account is disabled.
pub fn note_rights(user: User, everyone: Members) -> NoteRights {
  if not roles.is_editor(user.role) { return NoteRights { may_restore: false, leaver_ids: [] } }
  leavers = everyone.list().items.filter(member => member.disabled)
  NoteRights { may_restore: true, leaver_ids: leavers.map(member => member.id) }
}

// Everyone who has signed in may see every ship.
pub fn ship(db: State, _user: User, id: Str) -> Ship {
  db.ships.get(id) else fail calls.not_found("That ship isn't in the register.")
}

pub fn is_serving_editor(tx: Tx, id: Str) -> Bool {
  tx.members.get(id) is some(member) and roles.is_editor(member.role) and not member.disabled
}

// `action` ends the sentence "Only a fleet editor can".
pub fn check_editor(tx: Tx, action: Str) {
  if not roles.is_editor(tx.role) { fail calls.forbidden("Only a fleet editor can {action}.") }
}
