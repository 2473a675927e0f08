// Reads the files that the command line names.
import io
import ./experiment { BadInput }

// Some editors begin a file with this, and it would become part of the first word.
const byte_order_mark = "\u{feff}"

// Rankings or answers. Other modules only get the text without its mark, so the join and the grades
// can't read it differently. A table needs none of this, since `lines` drops its mark.
pub type Input { saved: Text }

pub fn Input.read(path: Path) -> Input { Input { saved: read_text(path) } }

pub fn Input.text(self) -> Str { @saved.trim_prefix(byte_order_mark) }

pub fn Input.has_mark(self) -> Bool { @saved.starts_with(byte_order_mark) }

// The old module opens its files as Python's text, where CR LF and a lone CR both become LF.
pub fn read_text(path: Path) -> Text {
  text = io.read_text(path) catch e { fail BadInput { message: "{e}" } }
  text.replace("\r\n", "\n").replace("\r", "\n")
}
