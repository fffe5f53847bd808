// When two names count as the same, whether they're people's or sister groups'.
import unicode

// Names have the same key if they differ only in case, spacing, how a letter is encoded, or
// characters that don't show. Accents count, since Mäki and Maki are different people.
pub fn key(name: Str) -> Text {
  var visible = ""
  for char in name.chars {
    if char.is_space() or char == braille_blank {
      visible.push(' ')
    } else if not is_invisible(char) {
      visible.push_char(char)
    }
  }

  unicode.name_key(unicode.words(unicode.nfkc(visible)).join(" "))
}

// Whether a reader sees the name as its key has it. Otherwise it shows as nothing at all, has a
// character that turns the text around, by which "oniA" would read as "Aino", or isn't plain.
pub fn is_legible(name: Str) -> Bool {
  not key(name).is_empty()
    and not name.chars.any(char => char is '\u{202a}'..='\u{202e}' | '\u{2066}'..='\u{2069}')
    and is_plain(key(name))
}

// This is for a name that may have symbols, two of which are drawn as nothing.
pub fn shows_as_nothing(name: Str) -> Bool {
  key(name).chars.all(char => {
    char is ' ' | '\u{fffc}' | '\u{1d159}' or unicode.category(char) is :format
  })
}

// A letter of another alphabet can pass for a Latin one. A symbol can pass for the dot that follows
// a name under a note, and so can some of the Latin letters that have no case.
fn is_plain(folded: Str) -> Bool {
  is_latin = folded.chars.any(char => unicode.script(char) is :latin)
  folded.chars.all(char => {
    if char is '0'..='9' | ' ' | '-' | '\'' | '’' | '.' | ',' | '(' | ')' { return true }
    if not is_latin {
      return unicode.is_letter(char) or unicode.mark_category(char) is not none
    }

    script = unicode.script(char)
    script is :inherited or (script is :latin and unicode.is_lower(char))
  })
}

// Unicode calls this a symbol, but it looks like a space.
const braille_blank: Char = '\u{2800}'

fn is_invisible(char: Char) -> Bool {
  unicode.is_default_ignorable(char) or unicode.category(char) is :control
}
