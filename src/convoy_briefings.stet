// One briefing for a whole convoy. It's gathered from its ships' own briefings, and so decides
// nothing about what's borrowed or history.
import fields
import server/backend { User }
import ../share/particulars { Particulars }
import ../share/topics { Topic }
import ./borrowing { Note }
import ./briefings { Briefing }
import ./convoys { Convoy }
import ./coverage { Coverage }
import ./state { EntryKey, State }

// A ship of the convoy. The leading ship's place is 1.
pub data Member { key id: Text, place: Int, name: Text }

pub data Row { ship: Member, particulars: Particulars, coverage: List<Coverage> }

pub Row is fields.Fields

// This ship's briefing uses a caution, as her own or else as borrowed.
pub data Use { ship: Member, is_own: Bool }

pub data Caution { note: Note, uses: List<Use> }

// This ship's own notes hide so many of her sisters' cautions.
pub data Hiding { ship: Member, count: Int }

// `silent` has the ships that have no notes in use on the topic.
pub data ConvoySection {
  key topic: Topic,
  cautions: List<Caution>,
  hiding: List<Hiding>,
  silent: List<Member>,
}

pub data ConvoyBriefing { convoy: Convoy, rows: List<Row>, sections: List<ConvoySection> }

export query of_convoy(user: User, db: State, id: Text) -> ConvoyBriefing {
  convoy = convoys.get(db, id)
  own = convoy.plan.order.map(place => briefings.of_ship(user, db, place.ship_id))
  rows = List.filled_by(own.size, at => Row {
    ship: member(own[at], at),
    particulars: own[at].ship.particulars,
    coverage: own[at].coverage,
  })

  sections = Topic.all.map(topic => {
    gather(topic, List.filled_by(own.size, at => share_of(own[at], at, topic)))
  })

  ConvoyBriefing { convoy, rows, sections }
}

fn member(briefing: Briefing, at: Size) -> Member {
  Member { id: briefing.ship.id, place: at + 1, name: briefing.ship.particulars.name }
}

// What one ship's briefing has on one topic.
data Share { ship: Member, cautions: Map<EntryKey, Note>, covered: Coverage }

fn share_of(briefing: Briefing, at: Size, topic: Topic) -> Share {
  section = briefing.sections[Int(topic)]
  Share {
    ship: member(briefing, at),
    cautions: by_key((section.own + section.borrowed).filter(note => note.observation.is_caution)),
    covered: briefing.coverage[Int(topic)],
  }
}

fn gather(topic: Topic, shares: [Share]) -> ConvoySection {
  var notes = by_key(shares.flat_map(share => share.cautions.values())).values()

  // Those of one day are in the order that they were written, whatever the order of the ships.
  notes.sort_by(note => (-note.observation.observed.day_number(), note.id[..]))
  ConvoySection {
    topic,
    cautions: notes.map(note => Caution { note, uses: uses_of(note, shares) }),
    hiding: shares
      .filter(share => share.covered.hidden_cautions > 0)
      .map(share => Hiding { ship: share.ship, count: share.covered.hidden_cautions }),
    silent: shares.filter(share => share.covered.notes == 0).map(share => share.ship),
  }
}

fn uses_of(note: Note, shares: [Share]) -> List<Use> {
  key = key_of(note)
  shares.filter_map(share => {
    if not share.cautions.has(key) { return none }
    Use { ship: share.ship, is_own: share.ship.id == note.ship_id }
  })
}

fn by_key(notes: [Note]) -> Map<EntryKey, Note> { Map.of(notes, note => (key_of(note), note)) }

fn key_of(note: Note) -> EntryKey { (note.ship_id, note.id) }
