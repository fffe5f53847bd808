// Sister groups, which only an editor changes.
import calls { Edit, Seen }
import extra/text_order
import server/backend { Tx, User }
import ../share/entries { Design }
import ./access
import ./naming
import ./roles
import ./state { State }

pub data Group { key id: Text, design: Design, ship_ids: List<Text> }

pub fn get(db: State, id: Str) -> Group {
  saved = db.groups.get(id) else fail calls.not_found("That sister group has been dissolved.")
  Group { id, design: saved.design, ship_ids: db.ships.all_with_key(it => it.group, id).keys() }
}

pub data ListedGroup { key id: Text, design: Design, ship_names: List<Text> }

export query one(_user: User, db: State, id: Text) -> Group { get(db, id) }

export query list(_user: User, db: State) -> List<ListedGroup> {
  var all = db.groups.all().map(row => {
    ships = db.ships.all_with_key(it => it.group, row.key()).values()
    ship_names = ships.map(ship => Text(ship.particulars.name)).sorted()
    ListedGroup { id: row.key(), design: row.value().design, ship_names }
  })

  text_order.sort_by(edit all, group => group.design.name)
  all
}

// Returns the group's id.
export mutation create(edit db: State, edit tx: Tx, design: Design) -> Text {
  access.check_editor(tx, "change sister groups")
  id = tx.new_id()
  save(edit db, id, design)
  id
}

export mutation correct(edit db: State, edit tx: Tx, id: Text, change: Edit<Design>) -> Design {
  access.check_editor(tx, "change sister groups")
  design = change.over(get(db, id).design)
  save(edit db, id, design)
  design
}

// A ship isn't moved out of another group, since that would change her old sisters' briefings
// without the editor having seen them.
export mutation add_ship(user: User, edit db: State, edit tx: Tx, id: Text, ship_id: Text) {
  claim succeeds
    == (roles.is_editor(old tx.role)
      and old db.groups.row(id) is not none
      and old db.ships.row(ship_id) is some(was)
      and (was.group_id is none or was.group_id == id))
  claim if succeeds { is_regrouped(old db, db, ship_id, id) }

  access.check_editor(tx, "change sister groups")
  _ = get(db, id)
  ship = access.ship(db, user, ship_id)
  if ship.group_id is some(other_id) and other_id != id {
    (name, other) = (ship.particulars.name, get(db, other_id).design.name)
    fail calls.invalid("{name} is already in {other}. Take her out of that group first.")
  }

  db.ships.put(ship_id, state.Ship { ..ship, group_id: id })
}

export mutation remove_ship(user: User, edit db: State, edit tx: Tx, id: Text, ship_id: Text) {
  claim succeeds == (roles.is_editor(old tx.role) and old db.ships.row(ship_id)?.group_id == id)
  claim if succeeds { is_regrouped(old db, db, ship_id, none) }

  access.check_editor(tx, "change sister groups")
  ship = access.ship(db, user, ship_id)
  if ship.group_id != id {
    fail calls.invalid("{ship.particulars.name} has already left this group.")
  }

  db.ships.put(ship_id, state.Ship { ..ship, group_id: none })
}

// Its ships stay in the register, with their notes and refits.
export mutation dissolve(edit db: State, edit tx: Tx, seen: Seen<Group>) {
  claim if succeeds { db.ships.rows_with(it => it.group, seen.value.id).is_empty() }
  claim if succeeds {
    every id: Text {
      is_released(old db.ships.row(id), db.ships.row(id), seen.value.id)
    }
  }

  access.check_editor(tx, "change sister groups")
  group = get(db, seen.value.id)
  seen.check_unchanged(group)
  prove every ship_id in group.ship_ids { db.ships.row(ship_id)?.group_id == group.id }
  for done, ship_id in group.ship_ids {
    invariant every other: Text {
      if db.ships.row(other)?.group_id == group.id { group.ship_ids[done..].has(other) }
    }

    invariant every other: Text {
      db.ships.row(other) == old db.ships.row(other)
        or is_released(old db.ships.row(other), db.ships.row(other), group.id)
    }

    _ = db.ships.update(ship_id, ship => { ship.group_id = none })
  }

  db.groups.remove(group.id)
}

fn save(edit db: State, id: Str, design: Design) {
  db.groups.put(id, state.Group { design })
  if db.groups.count_by(it => it.name, naming.key(design.name)) > 1 {
    fail calls.invalid("Another group has that name.", field: "name")
  }
}

// She's now in this group, or in none, and nothing else about any ship has changed.
spec fn is_regrouped(before: State, after: State, ship_id: Str, group_id: Text?) -> Bool {
  before.ships.row(ship_id) is some(was)
    and after.ships.row(ship_id) == state.Ship { particulars: was.particulars, group_id }
    and after.ships.differs_only_at(before.ships, ship_id)
}

// If she was in this group she's now in none, and nothing else about her has changed.
spec fn is_released(was: state.Ship?, now: state.Ship?, group_id: Str) -> Bool {
  now?.particulars == was?.particulars
    and now?.group_id == if was?.group_id == group_id { none } else { was?.group_id }
}
