test "names that read the same have one key" {
  disguised = each(
    "PÄIVI mäki",
    " Päivi  Mäki ",
    "Päivi\tMäki\n",
    "Päivi\u{a0}Mäki",                   // a no-break space
    "Päivi\u{2800}Mäki",                 // a blank in braille
    "Päi\u{200b}vi Mä\u{ad}ki\u{1}",     // characters that take no room
    "Pa\u{308}ivi Ma\u{200d}\u{308}ki",  // the dots as characters of their own
    "\u{ff30}äivi \u{1d5ac}äki",         // capitals from other typefaces
  )
  expect key(disguised) == key("Päivi Mäki") and is_legible(disguised)
}

test "names that read differently don't" {
  expect key(each("Paivi Maki", "PäiviMäki", "Päivi Mäki 2", "Mäki Päivi")) != key("Päivi Mäki")
}

test "more spaces never make a new name" (first: Text, last: Text) {
  expect key(" {first} \u{200b} {last}\u{a0}") == key("{first} {last}")
}

test "a name that shows as nothing, or backward, isn't legible" {
  expect not is_legible(each("\u{200b}", "\u{a0}\u{3164}", "\u{2800}", "\u{202e}oniA\u{202c}"))
}

test "no letter or digit of another alphabet can pass for one in a Latin name" {
  for code in 0x80..0x2_0000 {
    char = Char.of(code) else continue
    as_compared = key("{char}").chars.list()
    if as_compared.any(it => unicode.script(it) is not (:latin | :common | :inherited)) {
      expect not is_legible("Ain{char}") and not is_legible("{char} Mäki")
    }
  }
}

test "nothing in a name can pass for the dot that follows it in a signature" {
  dot = each('·', '•', '∙', '⋅', '‧', '・', '⸱', '\u{387}', '\u{2d1}', '\u{a78f}', '\u{1427}')
  space = each(" ", "")
  expect not is_legible("Aino{space}{dot}{space}Polaris")
}

test "a name can't have the semicolon that follows it in a ship's cautions as text" (
  first: Text,
  last: Text,
) {
  semicolon = each(';', '\u{37e}', '\u{61b}', '\u{204f}', '\u{fe54}', '\u{ff1b}')
  expect not is_legible("{first}{semicolon}{last}")
  expect not is_legible(each("Aino{semicolon} Polaris", "Сергей{semicolon} Таймыр"))
}

test "the names that people really have are legible" {
  expect is_legible(
    each(
      "Åke Söderström-Väisänen",
      "Niillas Áŋŋel Čuoŋŧ",
      "Capt. Seán O’Brien, Jr.",
      "D'Arcy (Polaris)",
      "Fleet editor 2",
      "Nguyễn Thị Hồng",
      "İpek Işık Groß",
      "Сергей Иванов",
      "山田 さくら",
      "अनिल कुमार",
    )
  )
}
