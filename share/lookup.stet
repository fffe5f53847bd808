// The server lists ships by this, and the page decides by it whether Enter opens one.
import text_search
import ./particulars { Particulars }

// Whether each of these folded words is in her names or numbers, or in `group`.
pub fn matches(words: [Text], ship: Particulars, group: Str = "") -> Bool {
  Particulars { name, former_names, imo, call_sign, .. } = ship

  // The list of ships to add to a group shows a comma after the name, so that may be typed too.
  text = text_search.fold("{name}, {former_names} IMO{imo} {call_sign} {group}")
  words.all(word => text.contains(word))
}

// Whether these folded words leave no doubt that she's meant. With a word of her group's name, or
// words from two of her names, what was typed may be the name of another ship.
pub fn identifies(words: [Text], ship: Particulars) -> Bool {
  rest = words.filter(word => not is_in_her_numbers(word, ship))
  matches(words, ship)
    and (are_in(rest, ship.name) or ship.former_names.split(',').list().any(it => are_in(rest, it)))
}

// "IMO" may come before her number, but the I of "Polar Star I" isn't taken for a part of that.
fn is_in_her_numbers(word: Str, ship: Particulars) -> Bool {
  ship.imo.contains(word.strip_prefix("imo") else word)
    or text_search.fold(ship.call_sign).contains(word)
}

// As in `matches`, a comma may be typed after the name.
fn are_in(words: [Text], name: Str) -> Bool {
  text = text_search.fold("{name},")
  words.all(word => text.contains(word))
}
