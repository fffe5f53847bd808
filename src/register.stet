// Looking ships up. The server does the searching and sends a page at a time, since the register
// may have thousands of ships and an icebreaker's link is slow.
import fields
import text_search
import extra/data_table { Query, ServerPage }
import extra/text_order
import server/backend { User }
import ../share/particulars { Particulars }
import ../share/topics { Topic }
import ./borrowing
import ./coverage { Coverage }
import ./files
import ./state { State }

// `group` is the name of her sister group, or "".
pub data Listing { key id: Text, particulars: Particulars, group: Text }

pub data Overview { ship: Listing, coverage: List<Coverage> }

pub Overview is fields.Fields

export query search(user: User, db: State, query: Query) -> ServerPage<Overview> {
  var found = matching(db, query.search_words())
  order = query.order("name")
  match order.field {
    "kind" => text_order.sort_by(edit found, ship => Text(ship.particulars.kind.label))
    "group" => text_order.sort_by(edit found, ship => ship.group)
    else => {}
  }

  if order.is_descending { found.reverse() }
  page = query.page_of(found)
  rows = page.rows.map(ship => overview(db, user, ship))
  ServerPage { rows, total: page.total, query: page.query }
}

export query of_group(user: User, db: State, id: Text) -> List<Overview> {
  members = db.ships.all_with_key(it => it.group, id).to_list()
  var all = members.map(((ship_id, ship)) => overview(db, user, listing(db, ship_id, ship)))
  text_order.sort_by(edit all, row => row.ship.particulars.name)
  all
}

// The first few ships that match and could join a group.
export query without_group(_user: User, db: State, search: Text) -> List<Listing> {
  var found = matching(db, Query { search }.search_words())
  found.retain(ship => ship.group.is_empty())
  found.truncate(20)
  found
}

// The ships that have all of these folded words, in the order of their names.
fn matching(db: State, words: [Text]) -> List<Listing> {
  var found = db.ships.all().map(row => listing(db, row.key(), row.value()))
  found.retain(ship => {
    Particulars { name, former_names, imo, call_sign, .. } = ship.particulars
    text = text_search.fold("{name} {former_names} IMO{imo} {call_sign} {ship.group}")
    words.all(word => text.contains(word))
  })

  text_order.sort_by(edit found, ship => ship.particulars.name)
  found
}

fn listing(db: State, id: Str, ship: state.Ship) -> Listing {
  group = if ship.group_id is some(group_id) { db.groups.get(group_id)?.design.name } else { none }
  Listing { id, particulars: ship.particulars, group: group else "" }
}

fn overview(db: State, user: User, ship: Listing) -> Overview {
  (file, sisters) = (files.of_ship(db, user, ship.id), files.of_sisters(db, user, ship.id))
  sections = Topic.all.map(topic => borrowing.section(topic, file, sisters))
  Overview { ship, coverage: sections.map(coverage.of_section) }
}
