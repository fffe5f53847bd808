// One briefing for a whole convoy. It's gathered from its ships' own briefings, and so decides
// nothing about what's borrowed or history.
import fields
import server/backend { User }
import ../share/particulars { Particulars }
import ../share/topics { Topic }
import ./borrowing { Note }
import ./briefings
import ./convoys { Convoy }
import ./coverage { Coverage }
import ./files
import ./state { EntryKey, State }

// A ship of the convoy. The leading ship's place is 1.
pub data Member { key id: Text, place: Int, name: Text }

pub data Row { ship: Member, particulars: Particulars, coverage: List<Coverage> }

pub Row is fields.Fields

// This ship's briefing uses a caution, as her own or else as borrowed.
pub data Use { ship: Member, is_own: Bool }

pub data Caution { note: Note, uses: List<Use> }

// This ship's own notes hide so many of her sisters' cautions.
pub data Hiding { ship: Member, count: Int }

// `silent` has the ships that have no notes in use on the topic.
pub data ConvoySection {
  key topic: Topic,
  cautions: List<Caution>,
  hiding: List<Hiding>,
  silent: List<Member>,
}

pub data ConvoyBriefing { convoy: Convoy, rows: List<Row>, sections: List<ConvoySection> }

export query of_convoy(user: User, db: State, id: Text) -> ConvoyBriefing {
  convoy = convoys.get(db, id)
  order = convoy.plan.order
  shares = List.filled_by(order.size, at => share_of(db, user, order[at].ship_id, place: at + 1))
  cautions = cautions_of(db, user, shares)
  rows = shares.map(share => share.row)
  sections = Topic.all.map(topic => section(topic, rows, cautions))
  ConvoyBriefing { convoy, rows, sections }
}

// What one ship's briefing adds. It has just the keys of her cautions, since 12 sisters may all
// borrow the same long ones, and so many copies would use up a request's memory.
data Share { row: Row, keys: Set<EntryKey> }

fn share_of(db: State, user: User, ship_id: Str, place: Int) -> Share {
  briefing = briefings.of_ship(user, db, ship_id)
  particulars = briefing.ship.particulars
  ship = Member { id: ship_id, place, name: particulars.name }
  Share {
    row: Row { ship, particulars, coverage: briefing.coverage },
    keys: Set.of(
      briefing.sections.flat_map(it => caution_keys(it.own) + caution_keys(it.borrowed))
    ),
  }
}

fn caution_keys(notes: [Note]) -> List<EntryKey> {
  notes.filter_map(note => if note.observation.is_caution { (note.ship_id, note.id) } else { none })
}

// The most recently observed comes first. Those of one day are in the order that they were written,
// whatever the order of the ships.
fn cautions_of(db: State, user: User, shares: [Share]) -> List<Caution> {
  keys = Set.of(shares.flat_map(share => share.keys.keys())).keys()
  var all =
    keys.map(key => Caution { note: files.note_at(db, user, key), uses: uses_of(key, shares) })
  all.sort_by(it => (-it.note.observation.observed.day_number(), it.note.id[..]))
  all
}

fn uses_of(key: EntryKey, shares: [Share]) -> List<Use> {
  shares.filter_map(share => {
    if not share.keys.has(key) { return none }
    Use { ship: share.row.ship, is_own: share.row.ship.id == key.0 }
  })
}

fn section(topic: Topic, rows: [Row], cautions: [Caution]) -> ConvoySection {
  ConvoySection {
    topic,
    cautions: cautions.filter(it => it.note.observation.topic == topic),
    hiding: rows.filter_map(row => {
      count = row.coverage[Int(topic)].hidden_cautions
      if count > 0 { Hiding { ship: row.ship, count } } else { none }
    }),
    silent: rows.filter(row => row.coverage[Int(topic)].notes == 0).map(row => row.ship),
  }
}
