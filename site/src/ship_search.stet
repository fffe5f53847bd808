// Which ship Enter takes, in the register and wherever else ships are found in that way.
import extra/data_table { ServerPage }
import ../../share/lookup
import ../../src/register { Listing, Overview }

pub fn only_match(found: ServerPage<Overview>, typed: Str) -> Listing? {
  // On a slow link, the rows may still be those of an earlier search.
  if found.query.search != typed or found.total != 1 { return none }
  [only] = found.rows else return none
  if lookup.identifies(found.query.search_words(), only.ship.particulars) {
    only.ship
  } else {
    none
  }
}
