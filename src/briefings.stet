// The one briefing that an officer gets on a ship. briefing_proofs.stet has the words that
// its claims use, and the lemmas that prove them.
part briefing_proofs

import server/backend { User }
import ../share/topics { Topic }
import ./access
import ./borrowing { HiddenCautions, Note, Section, ShipFile }
import ./coverage { Coverage }
import ./files
import ./groups { Group }
import ./refits { Refit }
import ./ships { Ship }
import ./standing
import ./state { EntryKey, State }

// `refitted` has the topics that she neither lends nor borrows.
pub data Sister { key id: Text, name: Text, refitted: List<Topic> }

// There's a section for every topic, so that a gap shows as one.
pub data Briefing {
  ship: Ship,
  is_removable: Bool,
  group: Group?,
  sisters: List<Sister>,
  refits: List<Refit>,
  sections: List<Section>,
  coverage: List<Coverage>,
}

export query of_ship(user: User, db: State, id: Text) -> Briefing {
  // That her group exists is one of State's invariants.
  claim succeeds
    == (db.ships.row(id) is some(saved)
      and (saved.group_id is not some(group_id) or db.groups.row(group_id) is not none))

  claim if succeeds {
    result.ship.id == id and db.ships.row(id)?.particulars == result.ship.particulars
  }

  // Nothing is missing, and nothing is extra.
  claim if succeeds {
    result.sections.map(section => section.topic) == Topic.all
      and every section in result.sections { standing.is_exact(db, user, id, section) }
  }

  claim if succeeds {
    every section in result.sections {
      standing.counts_hidden_cautions(db, id, section.topic, section.hidden)
    }
  }

  // This says apart from standing.stet what would harm an officer, in case that has a slip.
  claim if succeeds {
    every section in result.sections { does_not_mislead(db, user, id, section) }
  }

  claim if succeeds { result.coverage == result.sections.map(coverage.of_section) }

  // The page explains each gap by these.
  claim if succeeds { lists_her_sisters(db, id, result.sisters) }
  claim if succeeds { result.sisters.all_distinct(sister => sister.id) }

  ship = access.ship(db, user, id)
  (file, sisters) = (files.of_ship(db, user, id), files.of_sisters(db, user, id))
  sections = Topic.all.map(topic => borrowing.section(topic, file, sisters))
  proof files_give_her_briefing(db, user, file, sisters)
  Briefing {
    ship: Ship { id, particulars: ship.particulars },
    is_removable: ships.is_removable(db, id, ship),
    group: ship.group_id.map(group_id => groups.get(db, group_id)),
    sisters: sisters.map(sister => Sister(sister)).sorted_by(sister => sister.name[..]),
    refits: refits.of_ship(db, id),
    coverage: sections.map(coverage.of_section),
    sections,
  }
}

fn Sister.new(file: ShipFile) -> Sister {
  claim result.id == file.id and result.name == file.name
  claim every topic: Topic {
    result.refitted.has(topic) != borrowing.is_as_built(file, topic)
  }

  refitted = Topic.all.filter(topic => borrowing.last_refit(file, topic) is not none)
  Sister { id: file.id, name: file.name, refitted }
}
