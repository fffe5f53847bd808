// One briefing for a whole convoy. It's gathered from its ships' own briefings, and so decides
// nothing about what's borrowed or history. convoy_briefing_proofs.stet has the words that its
// claims use, and the lemmas that prove them.
part convoy_briefing_proofs

import fields
import server/backend { User }
import ../share/particulars { Particulars }
import ../share/topics { Topic }
import ./borrowing { Note, Section }
import ./briefings
import ./convoys { Convoy }
import ./coverage { Coverage }
import ./files
import ./standing
import ./state { EntryKey, State }

// A ship of the convoy. The leading ship's place is 1.
pub data Member { key id: Text, place: Int, name: Text }

pub data Row { ship: Member, particulars: Particulars, coverage: List<Coverage> }

pub Row is fields.Fields

// This ship's briefing uses a caution, as her own or else as borrowed.
pub data Use { ship: Member, is_own: Bool }

pub data Caution { note: Note, uses: List<Use> }

// This ship's own notes hide so many of her sisters' cautions.
pub data Hiding { ship: Member, count: Int }

// `silent` has the ships that have no notes in use on the topic.
pub data ConvoySection {
  key topic: Topic,
  cautions: List<Caution>,
  hiding: List<Hiding>,
  silent: List<Member>,
}

pub data ConvoyBriefing { convoy: Convoy, rows: List<Row>, sections: List<ConvoySection> }

// It's none if there's no such convoy. A refusal would close any correction on an ended one's
// screen.
export query of_convoy(user: User, db: State, id: Text) -> ConvoyBriefing? {
  claim if db.convoys.row(id) is none { succeeds and result is none }
  claim if gather(db, user, id) returns briefing { succeeds and result == briefing }

  if db.convoys.has(id) { gather(db, user, id) } else { none }
}

fn gather(db: State, user: User, id: Str) -> ConvoyBriefing {
  // That its ships and their groups exist is among State's invariants.
  claim succeeds
    == (db.convoys.row(id) is some(saved)
      and every place in saved.plan.order { briefings.of_ship(user, db, place.ship_id) succeeds })

  claim if succeeds {
    result.convoy.id == id and has_a_row_for_each_ship(db, user, result)
  }

  // Nothing is missing, and nothing is extra.
  claim if succeeds { result.sections.map(it => it.topic) == Topic.all }
  claim if succeeds {
    every shown in result.sections { has_their_cautions(db, user, result.rows, shown) }
  }

  claim if succeeds {
    every shown in result.sections { tells_what_is_missing(db, result.rows, shown) }
  }

  // This says apart from standing.stet what would harm an officer, in case that has a slip.
  claim if succeeds {
    every shown in result.sections {
      every caution in shown.cautions { does_not_mislead(db, caution) }
    }
  }

  convoy = convoys.get(db, id)
  order = convoy.plan.order
  shares = List.filled_by(order.size, at => share_of(db, user, order[at].ship_id, place: at + 1))
  cautions = cautions_of(db, user, shares)
  rows = shares.map(share => share.row)
  sections = Topic.all.map(topic => section(topic, rows, cautions))
  proof every_topic_is_right(db, user, rows, cautions)
  ConvoyBriefing { convoy, rows, sections }
}

// What one ship's briefing adds. It has just the keys of her cautions, since 12 sisters may all
// borrow the same long ones, and so many copies would use up a request's memory.
data Share { row: Row, keys: Set<EntryKey> }

fn share_of(db: State, user: User, ship_id: Str, place: Int) -> Share {
  claim succeeds == briefings.of_ship(user, db, ship_id) succeeds
  claim if succeeds {
    result.row.ship.id == ship_id and result.row.ship.place == place
  }

  claim if succeeds { is_her_row(db, user, result.row) }
  claim if succeeds { marks_her_gaps(db, result.row) }
  claim if succeeds { has_her_keys(db, result) }

  briefing = briefings.of_ship(user, db, ship_id)
  proof sections_give_her_share(db, user, ship_id, briefing.sections)
  particulars = briefing.ship.particulars
  ship = Member { id: ship_id, place, name: particulars.name }
  Share {
    row: Row { ship, particulars, coverage: briefing.coverage },
    keys: caution_keys(briefing.sections),
  }
}

fn caution_keys(sections: [Section]) -> Set<EntryKey> {
  claim every key: EntryKey {
    result.has(key) == any shown in sections { has_caution(shown, key) }
  }

  Set.of(sections.flat_map(it => keys_among(it.own) + keys_among(it.borrowed)))
}

fn keys_among(notes: [Note]) -> List<EntryKey> {
  notes.filter_map(note => if note.observation.is_caution { (note.ship_id, note.id) } else { none })
}

// The most recently observed comes first. Those of one day are in the order that they were written,
// whatever the order of the ships.
fn cautions_of(db: State, user: User, shares: [Share]) -> List<Caution> {
  proved require every share in shares { has_her_keys(db, share) }
  claim succeeds
  claim if succeeds { are_in_order(result) and has_each_key(result, shares) }
  claim if succeeds {
    every caution in result {
      is_rightly_put(db, user, shares.map(share => share.row), caution)
        and does_not_mislead(db, caution)
    }
  }

  keys = all_keys(shares)
  var all = keys.map(key => caution_at(db, user, key, shares))
  prove every at, key in keys { (all[at].note.ship_id, all[at].note.id) == key }
  prove all.all_distinct(it => (it.note.ship_id, it.note.id))
  all.sort_by(it => (-it.note.observation.observed.day_number(), it.note.id[..]))
  all
}

fn all_keys(shares: [Share]) -> List<EntryKey> {
  claim result.all_distinct(key => key)
  claim every key: EntryKey {
    result.has(key) == any share in shares { share.keys.has(key) }
  }

  Set.of(shares.flat_map(share => share.keys.keys())).keys()
}

fn caution_at(db: State, user: User, key: EntryKey, shares: [Share]) -> Caution {
  proved require every share in shares { has_her_keys(db, share) }
  proved require any share in shares { share.keys.has(key) }
  claim succeeds
  claim if succeeds {
    (result.note.ship_id, result.note.id) == key and does_not_mislead(db, result)
  }

  claim if succeeds {
    is_rightly_put(db, user, shares.map(share => share.row), result)
  }

  note = files.note_at(db, user, key)
  prove note.observation.is_caution
  prove every share in shares {
    share.keys.has(key) == is_used_by(db, key, share.row.ship.id)
  }

  spec rows = shares.map(share => share.row)
  var uses = List<Use>()
  for at, share in shares {
    invariant uses == users(db, key, rows[..at])

    if share.keys.has(key) {
      uses.push(Use { ship: share.row.ship, is_own: share.row.ship.id == note.ship_id })
    }
  }

  Caution { note, uses }
}

fn section(topic: Topic, rows: [Row], cautions: [Caution]) -> ConvoySection {
  proved require every row in rows { row.coverage.size == Topic.all.size }
  claim if are_in_order(cautions) { are_in_order(result.cautions) }

  at = Int(topic)
  ConvoySection {
    topic,
    cautions: cautions.filter(it => it.note.observation.topic == topic),
    hiding: rows
      .filter(row => row.coverage[at].hidden_cautions > 0)
      .map(row => Hiding { ship: row.ship, count: row.coverage[at].hidden_cautions }),
    silent: rows.filter(row => row.coverage[at].notes == 0).map(row => row.ship),
  }
}
