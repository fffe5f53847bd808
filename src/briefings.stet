// The one briefing that an officer gets on a ship.
import server/backend { User }
import ../share/topics { Topic }
import ./access
import ./borrowing { Section }
import ./files
import ./groups { Group }
import ./refits { Refit }
import ./ships { Ship }
import ./state { State }

// There's a section for every topic, so that a gap shows as one.
pub data Briefing { ship: Ship, group: Group?, refits: List<Refit>, sections: List<Section> }

export query of_ship(user: User, db: State, id: Text) -> Briefing {
  ship = access.ship(db, user, id)
  (file, sisters) = (files.of_ship(db, user, id), files.of_sisters(db, user, id))
  Briefing {
    ship: Ship { id, particulars: ship.particulars },
    group: ship.group_id.map(group_id => groups.get(db, group_id)),
    refits: refits.of_ship(db, id),
    sections: Topic.all.map(topic => borrowing.section(topic, file, sisters)),
  }
}
