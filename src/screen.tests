fn is_accepted(id: Str) -> Bool { problem_in(:answers, "q 0 {id} 1") is none }

fn every_char() -> List<Char> {
  var all = List<Char>()
  for code in 0..=0x10ffff {
    if Char.of(u32(code)) is some(char) { all.push(char) }
  }

  all
}

test "nothing that Unicode calls invisible can hide in an ASCII id, or be an id" {
  for char in every_char().filter(char => unicode.is_default_ignorable(char)) {
    for id in ["{char}d1", "d{char}1", "d1{char}", "d1{char}{char}", "{char}"] {
      expect (Int(char).hex(4), is_accepted(id)) == (Int(char).hex(4), false)
    }
  }
}

test "any character that can be seen may be in an id" {
  visible = every_char()
    .filter(char => unicode.is_printable(char) and not unicode.is_default_ignorable(char))
  expect visible.filter(char => not is_accepted("d{char}1")).is_empty()
}

// These are Persian with a Latin stem, Malayalam, Mongolian, a Japanese variant, and two emoji.
test "a word may have the invisible characters that its script spells with" {
  expect is_accepted(
    each(
      "PDF\u{200c}ها",
      "അവന്\u{200d}",
      "\u{1820}\u{180b}",
      "葛\u{e0100}",
      "❤\u{fe0f}\u{200d}🔥",
      "1\u{fe0f}\u{20e3}",
    )
  )
}
