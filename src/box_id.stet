// Which box a label names. Compare boxes by this, and sort them by `natural.key`, which keeps a
// label's words apart.
import unicode
import ./natural

// What all the spellings of a label share: its letters and numbers, with a gap only between two
// numbers.
pub type BoxId { folded: Text }

// Unicode counts this apostrophe as a letter.
const modifier_apostrophe = "\u{2bc}"

pub fn BoxId.new(label: Str) -> BoxId {
  var joined = "", ends_in_numeral = false
  for part in natural.key(label) {
    for index, char in part.text.replace(modifier_apostrophe, "").char_list() {
      is_numeral = unicode.category(char).label[0] == 'N'
      if index == 0 and ends_in_numeral and is_numeral { joined.push(' ') }
      joined.push_char(char)
      ends_in_numeral = is_numeral
    }
  }

  BoxId { folded: without_case(joined) }
}

// Turkish pairs i with İ and ı with I, so all four are one letter. The parts of a key are in
// capitals, which has dealt with ı, and folding turns İ into an i and a dot.
fn without_case(capitals: Str) -> Text {
  unicode.nfd(unicode.fold_full(capitals)).replace("i\u{307}", "i")
}

expect BoxId.new("H.O. Box 011") == BoxId.new("hobox11")
expect BoxId.new("Box 1-2") == BoxId.new("Box 1/02") and BoxId.new("Box 1-2") != BoxId.new("Box 12")
