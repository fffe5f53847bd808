// What to do when two people have changed a convoy's ships.
import ../../share/plans { Place }

// Both began from `base`. Returns none if they have to be asked, since any blend would be a guess.
pub fn combine(base: [Place], mine: [Place], theirs: [Place]) -> List<Place>? {
  claim (result is none)
    == (mine != theirs and not only_took_out(base, mine) and not only_took_out(base, theirs))

  // Every ship that either added is there, and none that either took out.
  claim if result is some(order) {
    every ship: Place {
      order.has(ship)
        == if base.has(ship) {
          mine.has(ship) and theirs.has(ship)
        } else {
          mine.has(ship) or theirs.has(ship)
        }
    }
  }

  // The order is one that somebody chose, and it's that of whoever added or moved a ship.
  claim if result is some(order) {
    (only_took_out(mine, order) or only_took_out(theirs, order))
      and (only_took_out(base, mine) or only_took_out(mine, order))
      and (only_took_out(base, theirs) or only_took_out(theirs, order))
  }

  if mine == theirs { return mine.list() }
  if only_took_out(base, theirs) { return without_taken_out(mine, base, theirs) }
  if only_took_out(base, mine) { return without_taken_out(theirs, base, mine) }
  none
}

// `changed` has only ships of `base`, and in the same order.
fn only_took_out(base: [Place], changed: [Place]) -> Bool {
  changed == base.filter(ship => changed.has(ship))
}

fn without_taken_out(order: [Place], base: [Place], shortened: [Place]) -> List<Place> {
  order.filter(ship => shortened.has(ship) or not base.has(ship))
}
