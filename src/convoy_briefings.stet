// One briefing for a whole convoy. It's gathered from its ships' own briefings, and so decides
// nothing about what's borrowed or history.
import fields
import server/backend { User }
import ../share/particulars { Particulars }
import ../share/topics { Topic }
import ./borrowing { Note, Section }
import ./briefings
import ./convoys { Convoy }
import ./coverage { Coverage }
import ./files
import ./standing
import ./state { EntryKey, State }

// A ship of the convoy. The leading ship's place is 1.
pub data Member { key id: Text, place: Int, name: Text }

pub data Row { ship: Member, particulars: Particulars, coverage: List<Coverage> }

pub Row is fields.Fields

// This ship's briefing uses a caution, as her own or else as borrowed.
pub data Use { ship: Member, is_own: Bool }

pub data Caution { note: Note, uses: List<Use> }

// This ship's own notes hide so many of her sisters' cautions.
pub data Hiding { ship: Member, count: Int }

// `silent` has the ships that have no notes in use on the topic.
pub data ConvoySection {
  key topic: Topic,
  cautions: List<Caution>,
  hiding: List<Hiding>,
  silent: List<Member>,
}

pub data ConvoyBriefing { convoy: Convoy, rows: List<Row>, sections: List<ConvoySection> }

// It's none if there's no such convoy. A refusal would close any correction on an ended one's
// screen.
export query of_convoy(user: User, db: State, id: Text) -> ConvoyBriefing? {
  claim if db.convoys.row(id) is none { succeeds and result is none }
  claim if gather(db, user, id) returns briefing { succeeds and result == briefing }

  if db.convoys.has(id) { gather(db, user, id) } else { none }
}

fn gather(db: State, user: User, id: Str) -> ConvoyBriefing {
  // That its ships and their groups exist is among State's invariants.
  claim succeeds
    == (db.convoys.row(id) is some(saved)
      and every place in saved.plan.order { briefings.of_ship(user, db, place.ship_id) succeeds })

  claim if succeeds {
    result.convoy.id == id
      and db.convoys.row(id)?.plan == result.convoy.plan
      and result.rows.size == result.convoy.plan.order.size
      and every at, row in result.rows {
        row.ship.id == result.convoy.plan.order[at].ship_id
          and row.ship.place == at + 1
          and is_her_row(db, user, row)
      }
  }

  // Nothing is missing, and nothing is extra.
  claim if succeeds { result.sections.map(it => it.topic) == Topic.all }
  claim if succeeds {
    every shown in result.sections { has_their_cautions(db, user, result.rows, shown) }
  }

  claim if succeeds {
    every shown in result.sections { tells_what_is_missing(db, result.rows, shown) }
  }

  // This says apart from standing.stet what would harm an officer, in case that has a slip.
  claim if succeeds {
    every shown in result.sections {
      every caution in shown.cautions { does_not_mislead(db, caution) }
    }
  }

  convoy = convoys.get(db, id)
  order = convoy.plan.order
  shares = List.filled_by(order.size, at => share_of(db, user, order[at].ship_id, place: at + 1))
  cautions = cautions_of(db, user, shares)
  rows = shares.map(share => share.row)
  sections = Topic.all.map(topic => section(topic, rows, cautions))
  prove every topic in Topic.all {
    has_their_cautions(db, user, rows, section(topic, rows, cautions))
      and tells_what_is_missing(db, rows, section(topic, rows, cautions))
  } by {
    topic_has_their_cautions(db, user, topic, rows, cautions)
    topic_tells_what_is_missing(db, topic, rows, cautions)
  }

  ConvoyBriefing { convoy, rows, sections }
}

// What one ship's briefing adds. It has just the keys of her cautions, since 12 sisters may all
// borrow the same long ones, and so many copies would use up a request's memory.
data Share { row: Row, keys: Set<EntryKey> }

fn share_of(db: State, user: User, ship_id: Str, place: Int) -> Share {
  claim succeeds == briefings.of_ship(user, db, ship_id) succeeds
  claim if succeeds {
    result.row.ship.id == ship_id and result.row.ship.place == place
  }

  claim if succeeds { is_her_row(db, user, result.row) }
  claim if succeeds { marks_her_gaps(db, result.row) }
  claim if succeeds { has_her_keys(db, result) }

  briefing = briefings.of_ship(user, db, ship_id)
  prove every shown in briefing.sections { is_used_as_shown(db, ship_id, shown) } by {
    section_agrees(db, user, ship_id, shown)
  }

  prove every topic: Topic { briefing.sections[Int(topic)].topic == topic }
  proof keys_agree(db, ship_id, briefing.sections)
  particulars = briefing.ship.particulars
  ship = Member { id: ship_id, place, name: particulars.name }
  Share {
    row: Row { ship, particulars, coverage: briefing.coverage },
    keys: caution_keys(briefing.sections),
  }
}

fn caution_keys(sections: [Section]) -> Set<EntryKey> {
  claim every key: EntryKey {
    result.has(key) == any shown in sections { has_caution(shown, key) }
  }

  Set.of(sections.flat_map(it => keys_among(it.own) + keys_among(it.borrowed)))
}

fn keys_among(notes: [Note]) -> List<EntryKey> {
  notes.filter_map(note => if note.observation.is_caution { (note.ship_id, note.id) } else { none })
}

// The most recently observed comes first. Those of one day are in the order that they were written,
// whatever the order of the ships.
fn cautions_of(db: State, user: User, shares: [Share]) -> List<Caution> {
  proved require every share in shares { has_her_keys(db, share) }
  claim succeeds
  claim if succeeds { are_in_order(result) }
  claim if succeeds {
    every caution in result {
      is_rightly_put(db, user, shares.map(share => share.row), caution)
    }
  }

  claim if succeeds {
    every caution in result { does_not_mislead(db, caution) }
  }

  claim if succeeds {
    every share in shares {
      every key: EntryKey {
        if share.keys.has(key) {
          any caution in result { (caution.note.ship_id, caution.note.id) == key }
        }
      }
    }
  }

  keys = all_keys(shares)
  var all = keys.map(key => caution_at(db, user, key, shares))
  prove every at, key in keys { (all[at].note.ship_id, all[at].note.id) == key }
  prove all.all_distinct(it => (it.note.ship_id, it.note.id))
  all.sort_by(it => (-it.note.observation.observed.day_number(), it.note.id[..]))
  all
}

fn all_keys(shares: [Share]) -> List<EntryKey> {
  claim result.all_distinct(key => key)
  claim every key: EntryKey {
    result.has(key) == any share in shares { share.keys.has(key) }
  }

  Set.of(shares.flat_map(share => share.keys.keys())).keys()
}

fn caution_at(db: State, user: User, key: EntryKey, shares: [Share]) -> Caution {
  proved require every share in shares { has_her_keys(db, share) }
  proved require any share in shares { share.keys.has(key) }
  claim succeeds
  claim if succeeds {
    (result.note.ship_id, result.note.id) == key and does_not_mislead(db, result)
  }

  claim if succeeds {
    is_rightly_put(db, user, shares.map(share => share.row), result)
  }

  note = files.note_at(db, user, key)
  prove note.observation.is_caution
  prove every share in shares {
    share.keys.has(key) == is_used_by(db, key, share.row.ship.id)
  }

  spec rows = shares.map(share => share.row)
  var uses = List<Use>()
  for at, share in shares {
    invariant uses == users(db, key, rows[..at])

    if share.keys.has(key) {
      uses.push(Use { ship: share.row.ship, is_own: share.row.ship.id == note.ship_id })
    }
  }

  Caution { note, uses }
}

fn section(topic: Topic, rows: [Row], cautions: [Caution]) -> ConvoySection {
  proved require every row in rows { row.coverage.size == Topic.all.size }
  claim if are_in_order(cautions) { are_in_order(result.cautions) }

  at = Int(topic)
  ConvoySection {
    topic,
    cautions: cautions.filter(it => it.note.observation.topic == topic),
    hiding: rows
      .filter(row => row.coverage[at].hidden_cautions > 0)
      .map(row => Hiding { ship: row.ship, count: row.coverage[at].hidden_cautions }),
    silent: rows.filter(row => row.coverage[at].notes == 0).map(row => row.ship),
  }
}

// ## The words that the claims use
// A ship's own briefing is proved to go by `standing.of_note` too.

spec fn is_her_row(db: State, user: User, row: Row) -> Bool {
  db.ships.row(row.ship.id)?.particulars == row.particulars
    and row.ship.name == row.particulars.name
    and briefings.of_ship(user, db, row.ship.id) returns briefing
    and row.coverage == briefing.coverage
    and row.coverage.map(it => it.topic) == Topic.all
}

spec fn marks_her_gaps(db: State, row: Row) -> Bool {
  row.coverage.size == Topic.all.size and every topic: Topic {
    (row.coverage[Int(topic)].notes == 0) == has_none_in_use(db, row.ship.id, topic)
  }
}

spec fn has_her_keys(db: State, share: Share) -> Bool {
  db.ships.row(share.row.ship.id) is not none and every key: EntryKey {
    share.keys.has(key) == is_caution_for(db, key, share.row.ship.id)
  }
}

spec fn is_used_by(db: State, key: EntryKey, ship_id: Str) -> Bool {
  standing.of_note(db, key, ship_id) is :own | :borrowed
}

spec fn is_caution_for(db: State, key: EntryKey, ship_id: Str) -> Bool {
  standing.observation(db, key)?.is_caution == true and is_used_by(db, key, ship_id)
}

// The ships whose briefings use the note, in order, and how.
spec fn users(db: State, key: EntryKey, rows: [Row]) -> [Use] {
  rows.filter_map(row => match standing.of_note(db, key, row.ship.id) {
    :own => some(Use { ship: row.ship, is_own: true })
    :borrowed => some(Use { ship: row.ship, is_own: false })
    :history | :left_out => none
  })
}

// It's a caution as it was saved, and is put to just the ships that use it, of which there are
// some.
spec fn is_rightly_put(db: State, user: User, rows: [Row], caution: Caution) -> Bool {
  files.is_note_as_saved(db, user, caution.note)
    and caution.note.observation.is_caution
    and not caution.uses.is_empty()
    and caution.uses == users(db, (caution.note.ship_id, caution.note.id), rows)
}

// None is there twice, or below an older one.
spec fn are_in_order(cautions: [Caution]) -> Bool {
  cautions.all_distinct(it => (it.note.ship_id, it.note.id)) and every later in 0..cautions.size {
    every earlier in 0..later {
      cautions[earlier].note.observation.observed >= cautions[later].note.observation.observed
    }
  }
}

spec fn has_their_cautions(db: State, user: User, rows: [Row], shown: ConvoySection) -> Bool {
  are_in_order(shown.cautions)
    and (every caution in shown.cautions {
      caution.note.observation.topic == shown.topic and is_rightly_put(db, user, rows, caution)
    })
    and every key: EntryKey {
      every row in rows {
        if standing.observation(db, key)?.topic == shown.topic
            and is_caution_for(db, key, row.ship.id) {
          any caution in shown.cautions { (caution.note.ship_id, caution.note.id) == key }
        }
      }
    }
}

spec fn has_none_in_use(db: State, ship_id: Str, topic: Topic) -> Bool {
  every key: EntryKey {
    if standing.observation(db, key)?.topic == topic { not is_used_by(db, key, ship_id) }
  }
}

spec fn tells_what_is_missing(db: State, rows: [Row], shown: ConvoySection) -> Bool {
  silent = rows.filter(row => has_none_in_use(db, row.ship.id, shown.topic))
  hiding = rows.filter(row => on_her_tile(row, shown.topic) > 0)
  shown.silent == silent.map(row => row.ship)
    and shown.hiding
      == hiding.map(row => Hiding { ship: row.ship, count: on_her_tile(row, shown.topic) })
}

// A row's coverage is what the tiles of her own briefing show.
spec fn on_her_tile(row: Row, topic: Topic) -> Int {
  row.coverage.get(Int(topic))?.hidden_cautions else 0
}

// It isn't retired, is called a ship's own just if it was observed on her, and is otherwise put
// only to sisters of the ship that it was observed on.
spec fn does_not_mislead(db: State, caution: Caution) -> Bool {
  db.retirements.row((caution.note.ship_id, caution.note.id)) is none
    and every use in caution.uses {
      use.is_own == (use.ship.id == caution.note.ship_id)
        and (use.is_own or files.are_sisters(db, use.ship.id, caution.note.ship_id))
    }
}

// ## Lemmas

spec fn has_caution(shown: Section, key: EntryKey) -> Bool {
  (any note in shown.own {
    note.observation.is_caution and (note.ship_id, note.id) == key
  })
    or any note in shown.borrowed {
      note.observation.is_caution and (note.ship_id, note.id) == key
    }
}

spec fn is_used_as_shown(db: State, ship_id: Str, shown: Section) -> Bool {
  (coverage.of_section(shown).notes == 0) == has_none_in_use(db, ship_id, shown.topic)
    and every key: EntryKey {
      has_caution(shown, key)
        == (standing.observation(db, key)?.topic == shown.topic
          and is_caution_for(db, key, ship_id))
    }
}

proof fn section_agrees(db: State, user: User, ship_id: Str, shown: Section) {
  require standing.is_exact(db, user, ship_id, shown)
  claim is_used_as_shown(db, ship_id, shown)

  prove every note in shown.own {
    standing.observation(db, (note.ship_id, note.id)) == note.observation
  }

  prove every note in shown.borrowed {
    standing.observation(db, (note.ship_id, note.id)) == note.observation
  }

  if shown.own.size > 0 {
    prove is_used_by(db, (shown.own[0].ship_id, shown.own[0].id), ship_id)
  }

  if shown.borrowed.size > 0 {
    prove is_used_by(db, (shown.borrowed[0].ship_id, shown.borrowed[0].id), ship_id)
  }
}

proof fn keys_agree(db: State, ship_id: Str, sections: [Section]) {
  require sections.map(it => it.topic) == Topic.all
  require every shown in sections { is_used_as_shown(db, ship_id, shown) }
  claim every key: EntryKey {
    caution_keys(sections).has(key) == is_caution_for(db, key, ship_id)
  }

  prove every key: EntryKey {
    if is_caution_for(db, key, ship_id) and standing.observation(db, key) is some(seen) {
      has_caution(sections[Int(seen.topic)], key)
    }
  }
}

proof fn topic_has_their_cautions(
  db: State,
  user: User,
  topic: Topic,
  rows: [Row],
  cautions: [Caution],
) {
  require every row in rows { row.coverage.size == Topic.all.size }
  require are_in_order(cautions)
  require every caution in cautions { is_rightly_put(db, user, rows, caution) }
  require every row in rows {
    every key: EntryKey {
      if is_caution_for(db, key, row.ship.id) {
        any caution in cautions { (caution.note.ship_id, caution.note.id) == key }
      }
    }
  }

  claim has_their_cautions(db, user, rows, section(topic, rows, cautions))

  prove every caution in cautions {
    standing.observation(db, (caution.note.ship_id, caution.note.id)) == caution.note.observation
  }
}

proof fn topic_tells_what_is_missing(db: State, topic: Topic, rows: [Row], cautions: [Caution]) {
  require every row in rows { marks_her_gaps(db, row) }
  claim tells_what_is_missing(db, rows, section(topic, rows, cautions))

  filter_same(
    rows,
    row => row.coverage[Int(topic)].notes == 0,
    row => has_none_in_use(db, row.ship.id, topic),
  )
  filter_same(
    rows,
    row => row.coverage[Int(topic)].hidden_cautions > 0,
    row => on_her_tile(row, topic) > 0,
  )
}
