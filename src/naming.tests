test "names that read the same have one key" {
  disguised = each(
    "PÄIVI mäki",
    " Päivi  Mäki ",
    "Päivi\tMäki\n",
    "Päivi\u{a0}Mäki",                   // a no-break space
    "Päivi\u{2800}Mäki",                 // a blank in braille
    "Päi\u{200b}vi Mä\u{ad}ki\u{1}",     // characters that take no room
    "Pa\u{308}ivi Ma\u{200d}\u{308}ki",  // the dots as characters of their own
    "\u{ff30}äivi \u{1d5ac}äki",         // capitals from other typefaces
  )
  expect key(disguised) == key("Päivi Mäki") and is_legible(disguised)
}

test "names that read differently don't" {
  expect key(each("Paivi Maki", "PäiviMäki", "Päivi Mäki 2", "Mäki Päivi")) != key("Päivi Mäki")
}

test "more spaces never make a new name" (first: Text, last: Text) {
  expect key(" {first} \u{200b} {last}\u{a0}") == key("{first} {last}")
}

test "a name that shows as nothing, or backward, isn't legible" {
  expect not is_legible(each("\u{200b}", "\u{a0}\u{3164}", "\u{2800}", "\u{202e}oniA\u{202c}"))
}
