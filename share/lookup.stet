// The server lists ships by this, and the page decides by it whether Enter opens one.
import text_search
import ./particulars { Particulars }

// Whether each of these folded words is in her names or numbers, or in `group`.
pub fn matches(words: [Text], ship: Particulars, group: Str = "") -> Bool {
  Particulars { name, former_names, imo, call_sign, .. } = ship

  // The list of ships to add to a group shows a comma after the name, so that may be typed too.
  text = text_search.fold("{name}, {former_names} IMO{imo} {call_sign} {group}")
  words.all(word => text.contains(word))
}
