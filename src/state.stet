// What the server saves. Rows are held in memory, and each change is synced to a log on disk before
// the reply is sent. state_rules.stet has the rules that every change has to pass.
part state_rules

import time
import server/members
import server/private_rows { Private }
import server/saved_state
import server/store
import ../share/entries { Design, Observation, Reason, Work }
import ../share/particulars { Particulars }
import ../share/plans { Plan }
import ./allowance { Tally }
import ./calendar
import ./naming
import ./roles { Role }

// A form shows the message that follows each `where`.
pub type UserName = Text
  where not it.is_blank() and it.char_count() <= 100, "Enter a name of up to 100 characters."

// A ship has one field for her group, so she can't be in two.
pub data Ship { particulars: Particulars, group_id: Text? = none }

pub data Group { design: Design }

// Its author is the owner of the `Private` that it's saved in.
pub data Note { observation: Observation, corrected: Moment? = none }

pub data Retirement { editor_id: Text, day: time.Date, reason: Reason }

pub data Refit { work: Work }

// `revision` is a new id at each change, so it puts changes in order even if their times tie.
pub data Convoy { plan: Plan, changed_by: Text, changed: Moment, revision: Text }

// A ship's id, and then the id of one of her notes or refits. Later ids sort after earlier ones.
pub type EntryKey = (Text, Text)

pub type State {
  // By user id. Show these to others, and not email addresses.
  pub names: store.Table<Text, UserName, store.InMemory, NameIndexes> = store.Table(),

  // For each person who hasn't yet accepted, the id of the editor who last invited them.
  pub inviters: store.Table<Text, Text> = store.Table(),

  pub ships: store.Table<Text, Ship, store.InMemory, ShipIndexes> = store.Table(),
  pub groups: store.Table<Text, Group, store.InMemory, GroupIndexes> = store.Table(),
  pub refits: store.Table<EntryKey, Refit> = store.Table(),

  // These are frank words about other people's ships, so they would hurt most to leak.
  pub notes: store.Table<EntryKey, Private<Note>, store.InMemory, NoteIndexes> = store.Table(),

  // Each has its note's key. They're kept apart, so that only an author ever changes a note's row.
  pub retirements: store.Table<EntryKey, Retirement> = store.Table(),

  pub convoys: store.Table<Text, Convoy, store.InMemory, ConvoyIndexes> = store.Table(),

  // By user id. `add_to_change` keeps these, so no mutation has to.
  tallies: store.Table<Text, Tally> = store.Table(),
}

// This isn't unique, or the server wouldn't start on namesakes that an earlier release let in.
pub data NameIndexes { key: store.Index<Text> }

pub NameIndexes is store.Indexes<Text, UserName> {
  fn add_keys(edit self, _id: Text, name: UserName) { @key.add(naming.key(name)) }
}

pub data ShipIndexes { imo: store.Index<Text>, group: store.Index<Text> }

pub ShipIndexes is store.Indexes<Text, Ship> {
  fn add_keys(edit self, _id: Text, ship: Ship) {
    @imo.add_unique(ship.particulars.imo)
    if ship.group_id is some(group_id) { @group.add(group_id) }
  }
}

// As with people's names, a rule keeps these apart.
pub data GroupIndexes { name: store.Index<Text> }

pub GroupIndexes is store.Indexes<Text, Group> {
  fn add_keys(edit self, _id: Text, group: Group) { @name.add(naming.key(group.design.name)) }
}

// Both have notes in the order that they were written.
pub data NoteIndexes { author: store.Index<(Text, Text)>, id: store.Index<Text> }

pub NoteIndexes is store.Indexes<EntryKey, Private<Note>> {
  fn add_keys(edit self, key: EntryKey, note: Private<Note>) {
    @author.add((note.owner, key.1))
    @id.add_unique(key.1)  // so that one note is never on two ships
  }
}

pub data ConvoyIndexes { ship: store.Index<Text> }

pub ConvoyIndexes is store.Indexes<Text, Convoy> {
  fn add_keys(edit self, _id: Text, convoy: Convoy) {
    for place in convoy.plan.order { @ship.add(place.ship_id) }
  }
}

pub State is store.Tables

pub const database = saved_state.Database<State>.new()

// Users sign in with an email address that they've shown is theirs. Their session is in a cookie.
pub const store_options: saved_state.Options = saved_state.Options {
  members: members.Options {
    token_transport: :cookie,
    names: :confirmed_emails,
    // So that an editor who leaves can be removed by another.
    top_role: Role.editor.rank(),
  },
}
