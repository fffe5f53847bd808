// The one briefing that an officer gets on a ship.
import server/backend { User }
import ../share/topics { Topic }
import ./access
import ./borrowing { Section, ShipFile }
import ./coverage { Coverage }
import ./files
import ./groups { Group }
import ./refits { Refit }
import ./ships { Ship }
import ./state { State }

// `refitted` has the topics that she neither lends nor borrows.
pub data Sister { key id: Text, name: Text, refitted: List<Topic> }

// There's a section for every topic, so that a gap shows as one.
pub data Briefing {
  ship: Ship,
  is_removable: Bool,
  group: Group?,
  sisters: List<Sister>,
  refits: List<Refit>,
  sections: List<Section>,
  coverage: List<Coverage>,
}

export query of_ship(user: User, db: State, id: Text) -> Briefing {
  ship = access.ship(db, user, id)
  (file, sisters) = (files.of_ship(db, user, id), files.of_sisters(db, user, id))
  sections = Topic.all.map(topic => borrowing.section(topic, file, sisters))
  Briefing {
    ship: Ship { id, particulars: ship.particulars },
    is_removable: ships.is_removable(db, id, ship),
    group: ship.group_id.map(group_id => groups.get(db, group_id)),
    sisters: sisters.map(sister => Sister(sister)).sorted_by(sister => sister.name[..]),
    refits: refits.of_ship(db, id),
    coverage: sections.map(coverage.of_section),
    sections,
  }
}

fn Sister.new(file: ShipFile) -> Sister {
  refitted = Topic.all.filter(topic => borrowing.last_refit(file, topic) is not none)
  Sister { id: file.id, name: file.name, refitted }
}
