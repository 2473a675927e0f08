// Refuses the lines that the old join would accept, but read as something that they don't say.
// Whatever the join refuses by itself is left to it.
import unicode
import ./experiment { BadInput }

pub table Source | field_count: Size | number_at: Size | bad_number: Str {
  rankings       | 6                 | 4               | "the score isn't a number"
  answers        | 4                 | 3               | "the grade isn't a whole number"
}

pub fn check(source: Source, text: Str) {
  for index, line in text.split('\n').list() {
    if problem_in(source, line) is some(problem) {
      fail BadInput { message: "{source.name}, line {index + 1}: {problem}" }
    }
  }
}

fn problem_in(source: Source, line: Str) -> Text? {
  if first_hidden(line.trim_end()) is some(char) { return hidden_problem(char) }

  // The join has no comments, so one with the right number of words would become a query.
  if line.trim_start().starts_with("#") { return "a line can't begin with #" }
  if has_odd_number(source, line) { return source.bad_number }
  none
}

fn first_hidden(line: Str) -> Char? {
  for char in line.chars {
    if is_hidden(char) { return char }
  }

  if line.is_ascii() { return none }
  line.words().filter_map(word => stray_modifier(word)).first()
}

// The join would either split a line at such a character, or make it part of an id that looks just
// like another.
fn is_hidden(char: Char) -> Bool {
  if char is '\t' | ' '..='~' or is_modifier(char) { return false }
  char.is_space()
    or unicode.category(char) is :control | :format
    or unicode.is_default_ignorable(char)
}

// A joiner or an invisible mark, such as a variation selector. Persian, emoji and other scripts are
// spelled with these.
fn is_modifier(char: Char) -> Bool {
  char is '\u{200c}' | '\u{200d}'
    or (unicode.is_default_ignorable(char) and unicode.category(char) is :nonspacing_mark)
}

// In a word that's otherwise ASCII, a modifier spells nothing.
fn stray_modifier(word: Str) -> Char? {
  others = word.char_list().filter(char => Int(char) > 0x7f)
  if others.all(char => is_modifier(char)) { others.first() } else { none }
}

fn hidden_problem(char: Char) -> Text {
  if char == '\u{feff}' {
    return "there's a byte-order mark, perhaps where two files were joined"
  }

  "there's an invisible character, U+{Int(char).hex(4).upper_ascii()}"
}

// Python reads 1_0 as 10, and takes the digits of any script.
fn has_odd_number(source: Source, line: Str) -> Bool {
  number = line.words().get(source.number_at) else return false
  (number.has('_') or not number.is_ascii()) and line.words().count() == source.field_count
}
