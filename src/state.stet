// What the server saves, and the rules that it follows. Rows are held in memory, and each change is
// synced to a log on disk before the reply is sent.
import time
import server/members
import server/private_rows { Private }
import server/saved_state
import server/store
import ../share/entries { Design, Observation, Reason, Work }
import ../share/particulars { Particulars }
import ../share/plans { Plan }
import ./allowance { Tally }
import ./calendar
import ./naming
import ./roles { Role }

// A form shows the message that follows each `where`.
pub type UserName = Text
  where not it.is_blank() and it.char_count() <= 100, "Enter a name of up to 100 characters."

// A ship has one field for her group, so she can't be in two.
pub data Ship { particulars: Particulars, group_id: Text? = none }

pub data Group { design: Design }

// Its author is the owner of the `Private` that it's saved in.
pub data Note { observation: Observation, corrected: Moment? = none }

pub data Retirement { editor_id: Text, day: time.Date, reason: Reason }

pub data Refit { work: Work }

// `revision` is a new id at each change, so it puts changes in order even if their times tie.
pub data Convoy { plan: Plan, changed_by: Text, changed: Moment, revision: Text }

// A ship's id, and then the id of one of her notes or refits. Later ids sort after earlier ones.
pub type EntryKey = (Text, Text)

pub type State {
  // By user id. Show these to others, and not email addresses.
  pub names: store.Table<Text, UserName, store.InMemory, NameIndexes> = store.Table(),

  // For each person who hasn't yet accepted, the id of the editor who last invited them.
  pub inviters: store.Table<Text, Text> = store.Table(),

  pub ships: store.Table<Text, Ship, store.InMemory, ShipIndexes> = store.Table(),
  pub groups: store.Table<Text, Group, store.InMemory, GroupIndexes> = store.Table(),
  pub refits: store.Table<EntryKey, Refit> = store.Table(),

  // These are frank words about other people's ships, so they would hurt most to leak.
  pub notes: store.Table<EntryKey, Private<Note>, store.InMemory, NoteIndexes> = store.Table(),

  // Each has its note's key. They're kept apart, so that only an author ever changes a note's row.
  pub retirements: store.Table<EntryKey, Retirement> = store.Table(),

  pub convoys: store.Table<Text, Convoy, store.InMemory, ConvoyIndexes> = store.Table(),

  // By user id. `add_to_change` keeps these, so no mutation has to.
  tallies: store.Table<Text, Tally> = store.Table(),
}

// This isn't unique, or the server wouldn't start on namesakes that an earlier release let in.
pub data NameIndexes { key: store.Index<Text> }

pub NameIndexes is store.Indexes<Text, UserName> {
  fn add_keys(edit self, _id: Text, name: UserName) { @key.add(naming.key(name)) }
}

pub data ShipIndexes { imo: store.Index<Text>, group: store.Index<Text> }

pub ShipIndexes is store.Indexes<Text, Ship> {
  fn add_keys(edit self, _id: Text, ship: Ship) {
    @imo.add_unique(ship.particulars.imo)
    if ship.group_id is some(group_id) { @group.add(group_id) }
  }
}

// As with people's names, a rule keeps these apart.
pub data GroupIndexes { name: store.Index<Text> }

pub GroupIndexes is store.Indexes<Text, Group> {
  fn add_keys(edit self, _id: Text, group: Group) { @name.add(naming.key(group.design.name)) }
}

// Both have notes in the order that they were written.
pub data NoteIndexes { author: store.Index<(Text, Text)>, id: store.Index<Text> }

pub NoteIndexes is store.Indexes<EntryKey, Private<Note>> {
  fn add_keys(edit self, key: EntryKey, note: Private<Note>) {
    @author.add((note.owner, key.1))
    @id.add_unique(key.1)  // so that one note is never on two ships
  }
}

pub data ConvoyIndexes { ship: store.Index<Text> }

pub ConvoyIndexes is store.Indexes<Text, Convoy> {
  fn add_keys(edit self, _id: Text, convoy: Convoy) {
    for place in convoy.plan.order { @ship.add(place.ship_id) }
  }
}

pub State is store.Tables

fn State.record_count(self) -> Int { @notes.size() + @ships.size() + @convoys.size() }

pub const database = saved_state.Database<State>.new()

// Users sign in with an email address that they've shown is theirs. Their session is in a cookie.
pub const store_options: saved_state.Options = saved_state.Options {
  members: members.Options {
    token_transport: :cookie,
    names: :confirmed_emails,
    // So that an editor who leaves can be removed by another.
    top_role: Role.editor.rank(),
  },
}

pub State is saved_state.Stored {
  keeps_members = true
  keeps_jobs = true
  staff_role = Role.editor.rank()  // The lowest rank for an export that takes `Staff`.

  fn add_to_change(before: State, edit after: State, edit tx: saved_state.Tx) {
    added = after.record_count() - before.record_count()
    if added <= 0 { return }
    day = calendar.today(tx.now)
    count = allowance.used_on(before.tallies.get(tx.user_id), day) + added
    after.tallies.put(tx.user_id, Tally { day, count })
  }

  // This runs after every change. If a rule is broken, nothing is saved. Each `proved require`
  // also has `stet prove` show that no mutation can break its rule. state.tests breaks each one.
  fn rules(before: State, after: State, edit tx: saved_state.Tx) {
    State { names, inviters, ships, groups, refits, notes, retirements, convoys, tallies } = after
    is_editor = tx.role >= Role.editor.rank()
    today = calendar.today(tx.now)

    only_own_name = names.all_changes(before.names, (id, _, _) => id == tx.user_id)
    kept_own_name =
      tx.keeps_rule("only an editor sets someone else's name", only_own_name or is_editor)
    proved require kept_own_name

    names_differ = names.all_new_values(
      before.names,
      name => name,
      name => names.count_by(it => it.key, naming.key(name)) <= 1,
    )
    kept_names = tx.keeps_rule("nobody is given a name that someone else has", names_differ)
    proved require kept_names

    // A briefing would have no name to sign their notes with.
    keeps_authors = names.all_changes(before.names, (id, _, now) => {
      now is not none or notes.all_by(it => it.author).under(id).limit(1).count() == 0
    })

    tx.guard_rule("someone who has notes keeps a name", keeps_authors)

    invites_as_self = inviters.all_changes(before.inviters, (_, _, now) => {
      now is not some(inviter_id) or (is_editor and inviter_id == tx.user_id)
    })

    tx.guard_rule("only an editor invites, and never in another's name", invites_as_self)

    signs_own_notes = notes.all_new_values(before.notes, note => note.owner, id => id == tx.user_id)
    kept_signatures = tx.keeps_rule("nobody writes a note in another's name", signs_own_notes)
    proved require kept_signatures

    only_own_notes = notes.all_old_rows(before.notes, note => note.owner == tx.user_id)
    kept_notes = tx.keeps_rule("only its author corrects or withdraws a note", only_own_notes)
    proved require kept_notes

    retires_as_self = retirements.all_changes(before.retirements, (_, _, now) => {
      now is not some(retirement)
        or (is_editor and retirement.editor_id == tx.user_id and retirement.day == today)
    })

    kept_retirers = tx.keeps_rule(
      "only an editor retires a note, in their own name and as of today",
      retires_as_self,
    )
    proved require kept_retirers

    only_leavers = retirements.all_changes(before.retirements, (key, _, now) => {
      now is none or (notes.get(key) is some(note) and tx.members.get(note.owner)?.disabled == true)
    })

    kept_leavers =
      tx.keeps_rule("a note is retired only while its author is disabled", only_leavers)
    proved require kept_leavers

    // An author who withdraws a retired note removes both rows.
    restores_none = retirements.all_changes(before.retirements, (key, _, now) => {
      now is not none or not notes.has(key)
    })

    kept_retired = tx.keeps_rule("only an editor restores a note", is_editor or restores_none)
    proved require kept_retired

    leaves_groups = groups.all_changes(before.groups, (_, _, _) => false)
      and ships.all_changes(before.ships, (_, was, now) => was?.group_id == now?.group_id)
    kept_groups = tx.keeps_rule("only an editor changes sister groups", is_editor or leaves_groups)
    proved require kept_groups

    groups_differ = groups.all_new_values(
      before.groups,
      group => group.design.name,
      name => groups.count_by(it => it.name, naming.key(name)) <= 1,
    )
    kept_group_names = tx.keeps_rule("no group is given another's name", groups_differ)
    proved require kept_group_names

    leaves_refits = refits.all_changes(before.refits, (_, _, _) => false)
    kept_refits = tx.keeps_rule("only an editor changes refits", is_editor or leaves_refits)
    proved require kept_refits

    leaves_ships = ships.all_old_rows(before.ships, _ => false)
    kept_ships =
      tx.keeps_rule("only an editor corrects or removes a ship", is_editor or leaves_ships)
    proved require kept_ships

    // `was` is the row before the change, so she can't be taken out and removed in one go either.
    keeps_sisters =
      ships.all_changes(before.ships, (_, was, now) => now is not none or was?.group_id is none)
    kept_sisters = tx.keeps_rule("a ship in a sister group isn't removed", keeps_sisters)
    proved require kept_sisters

    // A note's key has its ship, so a move would remove one row and add another.
    stays_put = notes.all_changes(before.notes, (_, was, _) => was is not none)
      or notes.all_changes(before.notes, (_, _, now) => now is not none)
    kept_place = tx.keeps_rule("a note stays on its ship", stays_put)
    proved require kept_place

    notes_are_past = notes.all_changes(before.notes, (_, _, now) => {
      stored = now else return true
      note = stored.read(private_rows.read_as(stored.owner)) else return false
      note.observation.observed <= today
    })

    kept_note_dates = tx.keeps_rule("no note is dated in the future", notes_are_past)
    proved require kept_note_dates

    refits_are_past =
      refits.all_new_values(before.refits, refit => refit.work.finished, day => day <= today)
    kept_refit_dates = tx.keeps_rule("no refit is dated in the future", refits_are_past)
    proved require kept_refit_dates

    signs_convoys = convoys.all_changes(before.convoys, (_, _, now) => {
      now is not some(convoy) or (convoy.changed_by == tx.user_id and convoy.changed == tx.now)
    })

    kept_changers = tx.keeps_rule("a convoy says who last changed it, and when", signs_convoys)
    proved require kept_changers

    // These are all the tables that decide what a ship uses or borrows.
    leaves_convoys = convoys.all_changes(before.convoys, (_, _, _) => false)
    leaves_briefings = leaves_refits
      and ships.all_changes(before.ships, (_, _, _) => false)
      and notes.all_changes(before.notes, (_, _, _) => false)
      and retirements.all_changes(before.retirements, (_, _, _) => false)
    kept_briefings = tx.keeps_rule(
      "a change to a convoy changes no ship's briefing",
      leaves_convoys or leaves_briefings,
    )
    proved require kept_briefings

    is_within_allowance = tallies.all_new_values(
      before.tallies,
      it => it.count,
      count => count <= allowance.daily_limit,
    )
    tx.guard_rule(
      "an officer adds only so much in a day",
      is_editor or is_within_allowance,
      message: "You've added as many notes, ships and convoys as one officer may in a day. Go on tomorrow.",
    )
  }

  // These are also tested on all the rows when a new release starts.
  fn invariants(before: State, after: State, edit checks: saved_state.Checks) {
    State { ships, groups, refits, notes, retirements, convoys, .. } = after

    // A new row needs its ship, and the next rule then keeps her in the register.
    has_ship = notes.all_changes(before.notes, (key, was, _) => was is not none or ships.has(key.0))
      and refits.all_changes(before.refits, (key, was, _) => was is not none or ships.has(key.0))
    kept_has_ship = checks.keeps_rule("a note or a refit is on a ship in the register", has_ship)
    proved require kept_has_ship

    nothing_lost = ships.all_changes(before.ships, (id, _, now) => {
      now is not none or (notes.count_under(id) == 0 and refits.count_under(id) == 0)
    })

    kept_records = checks.keeps_rule("a ship with notes or refits isn't removed", nothing_lost)
    proved require kept_records

    has_note = retirements.all_changes(
      before.retirements,
      (key, _, now) => now is none or notes.has(key),
    )
      and notes.all_changes(
        before.notes,
        (key, _, now) => now is not none or not retirements.has(key),
      )
    kept_has_note = checks.keeps_rule("a retirement's note exists", has_note)
    proved require kept_has_note

    has_group = ships.all_new_values(
      before.ships,
      ship => ship.group_id,
      group_id => group_id is not some(id) or groups.has(id),
    )
    kept_has_group = checks.keeps_rule("a ship's group exists", has_group)
    proved require kept_has_group

    none_stranded = groups.all_changes(before.groups, (id, _, now) => {
      now is not none or ships.count_by(it => it.group, id) == 0
    })

    kept_members = checks.keeps_rule("a group that has ships isn't removed", none_stranded)
    proved require kept_members

    has_ships = convoys.all_changes(before.convoys, (_, _, now) => {
      now is not some(convoy) or convoy.plan.order.all(place => ships.has(place.ship_id))
    })

    kept_has_ships = checks.keeps_rule("a convoy's ships are in the register", has_ships)
    proved require kept_has_ships

    none_missed = ships.all_changes(before.ships, (id, _, now) => {
      now is not none or convoys.count_by(it => it.ship, id) == 0
    })

    kept_convoys = checks.keeps_rule("a ship in a convoy isn't removed", none_missed)
    proved require kept_convoys
  }
}
