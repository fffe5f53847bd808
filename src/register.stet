// Looking ships up. The server does the searching and sends a page at a time, since the register
// may have thousands of ships and an icebreaker's link is slow.
import fields
import extra/data_table { Query, ServerPage }
import extra/text_order
import server/backend { User }
import ../share/lookup
import ../share/particulars { Particulars }
import ../share/topics { Topic }
import ./borrowing
import ./briefings
import ./coverage { Coverage }
import ./files
import ./state { State }

// `group` is the name of her sister group, or "".
pub data Listing { key id: Text, particulars: Particulars, group: Text }

pub data Overview { ship: Listing, coverage: List<Coverage> }

pub Overview is fields.Fields

export query search(user: User, db: State, query: Query) -> ServerPage<Overview> {
  claim if succeeds {
    every row in result.rows {
      agrees_with_her_briefing(db, user, row) and has_her_particulars(db, row.ship)
    }
  }

  var found = matching(db, query.search_words())
  order = query.order("name")
  match order.field {
    "kind" => text_order.sort_by(edit found, ship => Text(ship.particulars.kind.label))
    "group" => text_order.sort_by(edit found, ship => ship.group)
    else => {}
  }

  prove every ship in found { has_her_particulars(db, ship) }
  if order.is_descending { found.reverse() }
  page = query.page_of(found)
  prove every ship in page.rows { has_her_particulars(db, ship) }
  rows = page.rows.map(ship => overview(db, user, ship))
  ServerPage { rows, total: page.total, query: page.query }
}

export query of_group(user: User, db: State, id: Text) -> List<Overview> {
  claim if succeeds {
    every row in result {
      agrees_with_her_briefing(db, user, row) and has_her_particulars(db, row.ship)
    }
  }

  claim succeeds and every ship_id: Text {
    (db.ships.row(ship_id)?.group_id == id) == any row in result { row.ship.id == ship_id }
  }

  members = db.ships.all_with_key(it => it.group, id).to_list()
  var listed = members.map(((ship_id, ship)) => listing(db, ship_id, ship))
  text_order.sort_by(edit listed, ship => ship.particulars.name)
  prove every ship in listed { db.ships.row(ship.id)?.group_id == id }
  listed.map(ship => overview(db, user, ship))
}

// The first few ships that match and could join a group.
export query without_group(_user: User, db: State, search: Text) -> List<Listing> {
  var found = matching(db, Query { search }.search_words())
  found.retain(ship => ship.group.is_empty())
  found.truncate(20)
  found
}

// The ships that have all of these folded words, in the order of their names.
fn matching(db: State, words: [Text]) -> List<Listing> {
  claim every ship in result { has_her_particulars(db, ship) }

  var found = db.ships.all().to_list().map(((id, ship)) => listing(db, id, ship))
  found.retain(ship => lookup.matches(words, ship.particulars, group: ship.group))
  prove every ship in found { has_her_particulars(db, ship) }
  text_order.sort_by(edit found, ship => ship.particulars.name)
  found
}

fn listing(db: State, id: Str, ship: state.Ship) -> Listing {
  group = if ship.group_id is some(group_id) { db.groups.get(group_id)?.design.name } else { none }
  Listing { id, particulars: ship.particulars, group: group else "" }
}

fn overview(db: State, user: User, ship: Listing) -> Overview {
  claim succeeds == (db.ships.row(ship.id) is not none)
  claim if succeeds { result.ship == ship }
  claim if succeeds { agrees_with_her_briefing(db, user, result) }

  (file, sisters) = (files.of_ship(db, user, ship.id), files.of_sisters(db, user, ship.id))
  sections = Topic.all.map(topic => borrowing.section(topic, file, sisters))
  Overview { ship, coverage: sections.map(coverage.of_section) }
}

spec fn agrees_with_her_briefing(db: State, user: User, row: Overview) -> Bool {
  if briefings.of_ship(user, db, row.ship.id) returns briefing { row.coverage == briefing.coverage }
}

// Without this, a row could have one ship's marks beside another's name.
spec fn has_her_particulars(db: State, ship: Listing) -> Bool {
  db.ships.row(ship.id)?.particulars == ship.particulars
}
