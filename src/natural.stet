// The order in which people expect to find labels, in which shelf A-9 comes before A-10.
import unicode

// A word or a number in a label. Numbers come before words, and a shorter number is a smaller one,
// so a number can be of any length.
pub data Part { is_word: Bool, digit_count: Size, text: Text }
pub Part is Ordered

fn Part.from_run(run: Str) -> Part {
  if not run.bytes.all(byte => byte.is_digit()) {
    return Part { is_word: true, digit_count: 0, text: in_capitals(run) }
  }

  digits = run[min(run.skip(0, "0"), run.size - 1)..]
  Part { is_word: false, digit_count: digits.size, text: digits }
}

// A few capitals, such as that of ΐ, have separate accents. Those aren't letters, and would stop
// the word from being read back, so such a letter stays as it is.
fn in_capitals(word: Str) -> Text {
  capitals = unicode.upper(word)
  if capitals.chars.all(char => unicode.is_letter(char)) { return capitals }
  word.char_list().map(char => "{unicode.upper_char(char)}").join("")
}

// Splits a label into its words and numbers. Case, spaces, punctuation and leading zeros are lost.
pub fn key(label: Str) -> List<Part> {
  var parts = List<Part>(), run = ""
  for char in label.chars {
    is_separator = not char.is_digit() and not unicode.is_letter(char)
    if run.bytes.last() is some(last) and (is_separator or last.is_digit() != char.is_digit()) {
      parts.push(Part.from_run(run))
      run.clear()
    }

    if not is_separator { run.push_char(char) }
  }

  if not run.is_empty() { parts.push(Part.from_run(run)) }
  parts
}

expect key("A-9") < key("A-10")
expect key("A-9-30") < key("A-10-2") and key("A-10") < key("B-1")
expect key("A-9") < key("A-9b") and key("A-9b") < key("A-10")
expect key("a 007") == key("A7") and key("A-00") == key("A0") and key("A-1-2") != key("A-12")
expect key("棚９-2") < key("棚１０-1")
expect key("99999999999999999999") < key("100000000000000000000")

test "labels are in the order of their numbers" (a: u64, b: u64) {
  expect (key("Bay {a}") < key("Bay {b}")) == (a < b)
}
