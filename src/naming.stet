// When two names count as the same, whether they're people's or sister groups'.
import unicode

// Names have the same key if they differ only in case, spacing, how a letter is encoded, or
// characters that don't show. Accents count, since Mäki and Maki are different people.
pub fn key(name: Str) -> Text {
  var visible = ""
  for char in name.chars {
    if char.is_space() or char == braille_blank {
      visible.push(' ')
    } else if not is_invisible(char) {
      visible.push_char(char)
    }
  }

  unicode.name_key(unicode.words(unicode.nfkc(visible)).join(" "))
}

// Whether a reader sees the name as its key has it. Otherwise it shows as nothing at all, or has a
// character that turns the text around, by which "oniA" would read as "Aino".
pub fn is_legible(name: Str) -> Bool {
  not key(name).is_empty()
    and not name.chars.any(char => char is '\u{202a}'..='\u{202e}' | '\u{2066}'..='\u{2069}')
}

// Unicode calls this a symbol, but it looks like a space.
const braille_blank: Char = '\u{2800}'

fn is_invisible(char: Char) -> Bool {
  unicode.is_default_ignorable(char) or unicode.category(char) is :control
}
