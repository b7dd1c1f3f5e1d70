table Unseen         | text: Str {
  space              | " "
  tab                | "\t"
  line_break         | "\n"
  no_break_space     | "\u{a0}"
  wide_space         | "\u{3000}"
  zero_width_space   | "\u{200b}"
  joiner             | "\u{200d}"
  word_joiner        | "\u{2060}"
  soft_hyphen        | "\u{ad}"
  byte_order_mark    | "\u{feff}"
  direction_mark     | "\u{200e}"
  grapheme_joiner    | "\u{34f}"
  variation_selector | "\u{fe0f}"
  hangul_filler      | "\u{3164}"
  tag                | "\u{e0041}"
  annotation_anchor  | "\u{fff9}"
  control            | "\u{1}"
  braille_blank      | "\u{2800}"
}

// Each letter of a name is typed in capitals or not, after any invisible characters.
test "case, spaces and invisible characters never make a name different" (
  typing: List<(Bool, List<Unseen>)>,
) {
  name = each("Dev Patel", "Zoe\u{308} Strauß", "Οδυσσεύς", "李明")
  var typed = "", at = 0
  for c in name.chars {
    (is_capital, before) = typing.get(at) else (false, [])
    for unseen in before { typed.add(unseen.text) }
    typed.add(if is_capital { unicode.upper("{c}") } else { "{c}" })
    at += 1
  }

  expect key(typed) == key(name)
}

test "an accent is the same however it's typed" {
  expect key("Zoe{each(Unseen.all).text}\u{308}") == key("Zo\u{eb}")
}

test "anything that can be seen tells two names apart" {
  names = ["Dev", "Dev 2", "Dev (nights)", "Dev.", "Dév", "Ved", "Dev P", "李明", "李朋"]
  expect Set.of(names.map(name => key(name))).size == names.size
}
