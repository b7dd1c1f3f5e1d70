// When two names, of people, goods or places, count as the same.
import unicode

// Names have the same key if they differ only in case, spaces and invisible characters.
pub fn key(name: Str) -> Text {
  var visible = ""
  for c in name.chars {
    if not is_invisible(c) { visible.push_char(c) }
  }

  // This comes last, since an invisible character may have stood between a letter and its accent.
  unicode.name_key(visible)
}

// Unicode calls these symbols, but they're drawn as blanks: the empty braille cell, the mark for a
// missing object, and the note with no head.
const blank_symbols: List<Char> = ['\u{2800}', '\u{fffc}', '\u{1d159}']

fn is_invisible(c: Char) -> Bool {
  c.is_space()
    or unicode.is_default_ignorable(c)
    or unicode.category(c) is :control | :format
    or blank_symbols.has(c)
}
