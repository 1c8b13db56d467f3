// Text from the command line that goes into a table, or is compared with what's there.
import system
import ./tables { Field }

// Exactly what was typed. As a plain Text, an argument would have escapes in place of some bytes.
pub type Word { typed: Text }

pub Word is Shown {
  fn text(self) -> Text { @typed }
}

pub Word is FromText {
  misfit = "must be UTF-8"

  fn read(text: Str) -> Word? { Word { typed: try system.raw_name_bytes(text).into_text() } }
}

// The COLUMN=VALUE of each use of an option.
pub type Pairs = List<(Word, Word)>

pub fn fields(pairs: Pairs) -> List<Field> {
  pairs.map(((column, value)) => (column.text(), value.text()))
}
