// The rules that every change to the saved data has to pass. If one is broken, nothing is saved.
// state.tests breaks each one.
//
// `keeps_rule` checks a rule as each change is saved, and the `proved require` after it also has
// `stet prove` show that no mutation can break it. Two rules can't be proved, and say why. They
// use `guard_rule`, which only checks.
part of state

pub State is saved_state.Stored {
  keeps_members = true
  keeps_jobs = true
  staff_role = Role.editor.rank()  // The lowest rank for an export that takes `Staff`.

  fn add_to_change(before: State, edit after: State, edit tx: saved_state.Tx) {
    added = after.record_count() - before.record_count()
    if added <= 0 { return }
    day = calendar.today(tx.now)
    count = allowance.used_on(before.tallies.get(tx.user_id), day) + added
    after.tallies.put(tx.user_id, Tally { day, count })
  }

  fn rules(before: State, after: State, edit tx: saved_state.Tx) {
    // A new table won't compile until it's listed here. Give it rules too.
    State {
      ships,
      refits,
      notes,
      retirements,
      convoys,
      names: _,
      inviters: _,
      groups: _,
      tallies: _,
    } = after

    is_editor = tx.role >= Role.editor.rank()
    today = calendar.today(tx.now)

    people_rules(before, after, edit tx, is_editor)
    note_rules(before, after, edit tx, today)
    retirement_rules(before, after, edit tx, is_editor, today)
    ship_and_group_rules(before, after, edit tx, is_editor)
    refit_rules(before, after, edit tx, is_editor, today)
    convoy_rule(before, after, edit tx)

    // This rule spans all the tables that decide what a ship uses or borrows. It also has to be
    // here, since only a function with a `proved require` of its own passes those above on to each
    // mutation.
    leaves_briefings = refits.all_changes(before.refits, (_, _, _) => false)
      and ships.all_changes(before.ships, (_, _, _) => false)
      and notes.all_changes(before.notes, (_, _, _) => false)
      and retirements.all_changes(before.retirements, (_, _, _) => false)
    leaves_convoys = convoys.all_changes(before.convoys, (_, _, _) => false)
    kept = tx.keeps_rule(
      "a change to a convoy changes no ship's briefing",
      leaves_convoys or leaves_briefings,
    )
    proved require kept

    allowance_rule(before, after, edit tx, is_editor)
  }

  // No row refers to one that's gone. These are also tested on all the rows when a new release
  // starts.
  fn invariants(before: State, after: State, edit checks: saved_state.Checks) {
    State { ships, groups, refits, notes, retirements, convoys, .. } = after

    // A new row needs its ship, and the next rule then keeps her in the register.
    has_ship = notes.all_changes(before.notes, (key, was, _) => was is not none or ships.has(key.0))
      and refits.all_changes(before.refits, (key, was, _) => was is not none or ships.has(key.0))
    var kept = checks.keeps_rule("a note or a refit is on a ship in the register", has_ship)
    proved require kept

    nothing_lost = ships.all_changes(before.ships, (id, _, now) => {
      now is not none or (notes.count_under(id) == 0 and refits.count_under(id) == 0)
    })

    kept = checks.keeps_rule("a ship with notes or refits isn't removed", nothing_lost)
    proved require kept

    has_note = retirements.all_changes(
      before.retirements,
      (key, _, now) => now is none or notes.has(key),
    )
      and notes.all_changes(
        before.notes,
        (key, _, now) => now is not none or not retirements.has(key),
      )
    kept = checks.keeps_rule("a retirement's note exists", has_note)
    proved require kept

    has_group = ships.all_new_values(
      before.ships,
      ship => ship.group_id,
      group_id => group_id is not some(id) or groups.has(id),
    )
    kept = checks.keeps_rule("a ship's group exists", has_group)
    proved require kept

    none_stranded = groups.all_changes(before.groups, (id, _, now) => {
      now is not none or ships.count_by(it => it.group, id) == 0
    })

    kept = checks.keeps_rule("a group that has ships isn't removed", none_stranded)
    proved require kept

    all_registered = convoys.all_changes(before.convoys, (_, _, now) => {
      now is not some(convoy) or convoy.plan.order.all(place => ships.has(place.ship_id))
    })

    kept = checks.keeps_rule("a convoy's ships are in the register", all_registered)
    proved require kept

    none_missed = ships.all_changes(before.ships, (id, _, now) => {
      now is not none or convoys.count_by(it => it.ship, id) == 0
    })

    kept = checks.keeps_rule("a ship in a convoy isn't removed", none_missed)
    proved require kept
  }
}

fn State.record_count(self) -> Int { @notes.size() + @ships.size() + @convoys.size() }

fn people_rules(before: State, after: State, edit tx: saved_state.Tx, is_editor: Bool) {
  State { names, inviters, notes, .. } = after

  only_own_name = names.all_changes(before.names, (id, _, _) => id == tx.user_id)
  var kept = tx.keeps_rule("only an editor sets someone else's name", only_own_name or is_editor)
  proved require kept

  names_differ = names.all_new_values(
    before.names,
    name => name,
    name => names.count_by(it => it.key, naming.key(name)) <= 1,
  )
  kept = tx.keeps_rule("nobody is given a name that someone else has", names_differ)
  proved require kept

  // A briefing would have no name to sign their notes with. This can't be proved, since withdrawing
  // an invitation removes a name, and a proof doesn't know that an invitee has no notes yet.
  authors_stay_named = names.all_changes(before.names, (id, _, now) => {
    now is not none or notes.all_by(it => it.author).under(id).limit(1).count() == 0
  })

  tx.guard_rule("someone who has notes keeps a name", authors_stay_named)

  invites_as_self = inviters.all_changes(before.inviters, (_, _, now) => {
    now is not some(inviter_id) or (is_editor and inviter_id == tx.user_id)
  })

  kept = tx.keeps_rule("only an editor invites, and never in another's name", invites_as_self)
  proved require kept
}

fn note_rules(before: State, after: State, edit tx: saved_state.Tx, today: time.Date) {
  State { notes, .. } = after

  signs_as_self = notes.all_new_values(before.notes, note => note.owner, id => id == tx.user_id)
  var kept = tx.keeps_rule("nobody writes a note in another's name", signs_as_self)
  proved require kept

  only_own_notes = notes.all_old_rows(before.notes, note => note.owner == tx.user_id)
  kept = tx.keeps_rule("only its author corrects or withdraws a note", only_own_notes)
  proved require kept

  // A note's key has its ship, so a move would remove one row and add another.
  stays_put = notes.all_changes(before.notes, (_, was, _) => was is not none)
    or notes.all_changes(before.notes, (_, _, now) => now is not none)
  kept = tx.keeps_rule("a note stays on its ship", stays_put)
  proved require kept

  notes_are_past = notes.all_changes(before.notes, (_, _, now) => {
    stored = now else return true
    note = stored.read(private_rows.read_as(stored.owner)) else return false
    note.observation.observed <= today
  })

  kept = tx.keeps_rule("no note is dated in the future", notes_are_past)
  proved require kept
}

fn retirement_rules(
  before: State,
  after: State,
  edit tx: saved_state.Tx,
  is_editor: Bool,
  today: time.Date,
) {
  State { notes, retirements, .. } = after

  retires_as_self = retirements.all_changes(before.retirements, (_, _, now) => {
    now is not some(retirement)
      or (is_editor and retirement.editor_id == tx.user_id and retirement.day == today)
  })

  var kept = tx.keeps_rule(
    "only an editor retires a note, in their own name and as of today",
    retires_as_self,
  )
  proved require kept

  only_leavers = retirements.all_changes(before.retirements, (key, _, now) => {
    now is none or (notes.get(key) is some(note) and tx.members.get(note.owner)?.disabled == true)
  })

  kept = tx.keeps_rule("a note is retired only while its author is disabled", only_leavers)
  proved require kept

  // An author who withdraws a retired note removes both rows.
  restores_none = retirements.all_changes(before.retirements, (key, _, now) => {
    now is not none or not notes.has(key)
  })

  kept = tx.keeps_rule("only an editor restores a note", is_editor or restores_none)
  proved require kept
}

fn ship_and_group_rules(before: State, after: State, edit tx: saved_state.Tx, is_editor: Bool) {
  State { ships, groups, .. } = after

  leaves_ships = ships.all_old_rows(before.ships, _ => false)
  var kept = tx.keeps_rule("only an editor corrects or removes a ship", is_editor or leaves_ships)
  proved require kept

  // `was` is the row before the change, so she can't be taken out and removed in one go either.
  removes_no_sister =
    ships.all_changes(before.ships, (_, was, now) => now is not none or was?.group_id is none)
  kept = tx.keeps_rule("a ship in a sister group isn't removed", removes_no_sister)
  proved require kept

  leaves_groups = groups.all_changes(before.groups, (_, _, _) => false)
    and ships.all_changes(before.ships, (_, was, now) => was?.group_id == now?.group_id)
  kept = tx.keeps_rule("only an editor changes sister groups", is_editor or leaves_groups)
  proved require kept

  groups_differ = groups.all_new_values(
    before.groups,
    group => group.design.name,
    name => groups.count_by(it => it.name, naming.key(name)) <= 1,
  )
  kept = tx.keeps_rule("no group is given another's name", groups_differ)
  proved require kept
}

fn refit_rules(
  before: State,
  after: State,
  edit tx: saved_state.Tx,
  is_editor: Bool,
  today: time.Date,
) {
  State { refits, .. } = after

  leaves_refits = refits.all_changes(before.refits, (_, _, _) => false)
  var kept = tx.keeps_rule("only an editor changes refits", is_editor or leaves_refits)
  proved require kept

  refits_are_past =
    refits.all_new_values(before.refits, refit => refit.work.finished, day => day <= today)
  kept = tx.keeps_rule("no refit is dated in the future", refits_are_past)
  proved require kept
}

fn convoy_rule(before: State, after: State, edit tx: saved_state.Tx) {
  signs_convoys = after.convoys.all_changes(before.convoys, (_, _, now) => {
    now is not some(convoy) or (convoy.changed_by == tx.user_id and convoy.changed == tx.now)
  })

  kept = tx.keeps_rule("a convoy says who last changed it, and when", signs_convoys)
  proved require kept
}

// This can't be proved, since mutations are meant to break it. None of them tests the limit, so
// this is what refuses an officer, with its own message.
fn allowance_rule(before: State, after: State, edit tx: saved_state.Tx, is_editor: Bool) {
  is_within_allowance = after.tallies.all_new_values(
    before.tallies,
    it => it.count,
    count => count <= allowance.daily_limit,
  )
  tx.guard_rule(
    "an officer adds only so much in a day",
    is_editor or is_within_allowance,
    message: "You've added as many notes, ships and convoys as one officer may in a day. Go on tomorrow.",
  )
}
