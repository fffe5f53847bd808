// What an officer fills in for a convoy. A form shows the message that follows each `where`.

pub const max_ships = 12

pub type ConvoyName = Text
  where not it.is_blank() and it.char_count() <= 60, "Enter a name of up to 60 characters."

// It has no key, or a form would blend two people's lists ship by ship.
pub data Place { ship_id: Text }

pub type SailingOrder = List<Place>
  where 1 <= it.size <= max_ships and has_none_twice(it), "A convoy has 1 to 12 ships, none twice."

pub data Plan { name: ConvoyName, order: SailingOrder }

fn has_none_twice(order: [Place]) -> Bool {
  Set.of(order.map(place => place.ship_id)).size == order.size
}
