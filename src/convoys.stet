// Convoys. Watches change, so anyone who has signed in may change or end any of them.
import calls { Edit, Seen }
import fields
import server/backend { Tx, User }
import ../share/plans { Plan }
import ./account
import ./naming
import ./standing
import ./state { EntryKey, State }

pub data Convoy { key id: Text, plan: Plan }

// `changed_by` is the present name of whoever last made or changed it.
pub data ListedConvoy {
  key id: Text,
  name: Text,
  ship_names: List<Text>,
  changed_by: Text,
  changed: Moment,
}

pub ListedConvoy is fields.Fields

pub fn get(db: State, id: Str) -> Convoy {
  saved = db.convoys.get(id) else fail calls.not_found("There's no such convoy.")
  Convoy { id, plan: saved.plan }
}

// The most recently changed comes first.
export query list(_user: User, db: State) -> List<ListedConvoy> {
  var all = db.convoys.all().to_list()
  all.sort_by(((_, convoy)) => convoy.revision[..])
  all.reversed().map(((id, convoy)) => ListedConvoy {
    id,
    name: convoy.plan.name,
    ship_names: convoy.plan.order.map(place => ship_name(db, place.ship_id)),
    changed_by: account.name_of(db, convoy.changed_by),
    changed: convoy.changed,
  })
}

// Returns the convoy's id.
export mutation make(_user: User, edit db: State, edit tx: Tx, plan: Plan) -> Text {
  claim succeeds == is_fair(old db, plan)
  claim if succeeds {
    db.convoys.row(result)?.plan == plan and db.convoys.differs_only_at(old db.convoys, result)
  }

  claim leaves_briefings(old db, db)

  id = tx.new_id()
  save(edit db, edit tx, id, plan)
  id
}

export mutation change(
  _user: User,
  edit db: State,
  edit tx: Tx,
  id: Text,
  typed: Edit<Plan>,
) -> Plan {
  // `over` gives what was typed, and refuses it if the convoy isn't as it was last seen.
  claim succeeds
    == (old db.convoys.row(id) is some(was)
      and typed.over(was.plan) returns wanted
      and (wanted == was.plan or is_fair(old db, wanted)))
  claim if succeeds and old db.convoys.row(id) is some(was) {
    result == typed.over(was.plan)
      and db.convoys.row(id)?.plan == result
      and db.convoys.differs_only_at(old db.convoys, id)
  }

  claim leaves_briefings(old db, db)

  saved = get(db, id).plan
  plan = typed.over(saved)

  // The list says who changed it last, so saving the form as it was mustn't count.
  if plan != saved { save(edit db, edit tx, id, plan) }
  plan
}

export mutation end(_user: User, edit db: State, seen: Seen<Convoy>) {
  claim succeeds == (old db.convoys.row(seen.value.id)?.plan == seen.value.plan)
  claim if succeeds {
    db.convoys.row(seen.value.id) is none
      and db.convoys.differs_only_at(old db.convoys, seen.value.id)
  }

  claim leaves_briefings(old db, db)

  seen.check_unchanged(get(db, seen.value.id))
  db.convoys.remove(seen.value.id)
}

fn save(edit db: State, edit tx: Tx, id: Str, plan: Plan) {
  if naming.shows_as_nothing(plan.name) {
    fail calls.invalid("That name shows as nothing. Type another.", field: "name")
  }

  if not plan.order.all(place => db.ships.has(place.ship_id)) {
    fail calls.invalid("One of these ships is no longer in the register.")
  }

  revision = tx.new_id()
  db.convoys.put(id, state.Convoy { plan, changed_by: tx.user_id, changed: tx.now, revision })
}

fn ship_name(db: State, id: Str) -> Text {
  db.ships.get(id)?.particulars.name else panic("a convoy's ships stay in the register")
}

// A Plan's type has the rest of the rules.
spec fn is_fair(db: State, plan: Plan) -> Bool {
  not naming.shows_as_nothing(plan.name)
    and every place in plan.order { db.ships.row(place.ship_id) is not none }
}

// No note has changed, and each stands as it did in every ship's briefing.
spec fn leaves_briefings(before: State, after: State) -> Bool {
  identical(after.notes, before.notes) and every key: EntryKey {
    every ship_id: Text {
      standing.of_note(after, key, ship_id) == standing.of_note(before, key, ship_id)
    }
  }
}
