// Refuses the lines that the old join would accept, but read as something that they don't say.
// Whatever the join refuses by itself is left to it.
import ./experiment { BadInput }

pub table Source | field_count: Size | number_at: Size | bad_number: Str {
  rankings       | 6                 | 4               | "the score isn't a number"
  answers        | 4                 | 3               | "the grade isn't a whole number"
}

pub fn check(source: Source, text: Str) {
  for index, line in text.split('\n').list() {
    if problem_in(source, line) is some(problem) {
      fail BadInput { message: "{source.name}, line {index + 1}: {problem}" }
    }
  }
}

fn problem_in(source: Source, line: Str) -> Text? {
  if has_odd_number(source, line) { return source.bad_number }
  none
}

// Python reads 1_0 as 10, and takes the digits of any script.
fn has_odd_number(source: Source, line: Str) -> Bool {
  number = line.words().get(source.number_at) else return false
  (number.has('_') or not number.is_ascii()) and line.words().count() == source.field_count
}
