const ship = Particulars {
  name: "Kemi I, Oy",
  imo: "9074729",
  call_sign: "SBQX",
  former_names: "Polar Star,Västan ,, Star Gull",
}

fn is_meant_by(typed: Str) -> Bool {
  identifies(text_search.fold(typed).words().list().map(word => Text(word)), ship)
}

// Each word has the names that it's in, where 0 is the present one. Her numbers go with any name.
const placed_words: List<(Text, List<Int>)> = [
  ("kemi", [0]),
  ("I", [0]),
  ("oy", [0]),
  ("polar", [1]),
  ("star", [1, 3]),
  ("VÄSTAN", [2]),
  ("gull", [3]),
  ("IMO", [0, 1, 2, 3]),
  ("imo9074729", [0, 1, 2, 3]),
  ("4729", [0, 1, 2, 3]),
  ("sbqx", [0, 1, 2, 3]),
  ("star,vastan", []),
  ("tern", []),
]

test "any three words identify a ship just when one of her names has all that aren't her numbers" {
  for first in placed_words {
    for second in placed_words {
      for third in placed_words {
        is_one_name = first.1.any(name => second.1.has(name) and third.1.has(name))
        expect is_meant_by("{first.0} {second.0} {third.0}") == is_one_name
      }
    }
  }
}

expect is_meant_by(each("Kemi I, Oy, IMO 9074729", "Polar Star, IMO 9074729"))
