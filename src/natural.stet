// The order in which people expect to find labels, in which shelf A-9 comes before A-10.
import unicode

// A word or a number in a label. Numbers come before words, and a shorter number is a smaller one,
// so a number can be of any length.
pub data Part { is_word: Bool, digit_count: Size, text: Text }
pub Part is Ordered

fn Part.from_run(run: Str) -> Part {
  if not run.bytes.all(byte => byte.is_digit()) {
    return Part { is_word: true, digit_count: 0, text: unicode.nfc(unicode.upper(run)) }
  }

  digits = run[min(run.skip(0, "0"), run.size - 1)..]
  Part { is_word: false, digit_count: digits.size, text: digits }
}

// Anything but a letter, a mark on one or a numeral, in whatever script.
pub fn is_separator(char: Char) -> Bool { unicode.category(char).label[0] is not 'L' | 'M' | 'N' }

// Labels that are printed alike can differ in characters that don't show, or in how an accent is
// encoded.
fn as_printed(label: Str) -> Text {
  var shown = ""
  for char in label.chars {
    if not unicode.is_default_ignorable(char) { shown.push_char(char) }
  }

  unicode.nfc(shown)
}

// Splits a label into its words and numbers. Case, spaces, punctuation, leading zeros and the
// script of a digit are lost.
pub fn key(label: Str) -> List<Part> {
  var parts = List<Part>(), run = ""
  for char in as_printed(label).chars {
    if run.bytes.last() is some(last)
        and (is_separator(char) or last.is_digit() != unicode.is_digit(char)) {
      parts.push(Part.from_run(run))
      run.clear()
    }

    if unicode.digit_value(char) is some(digit) {
      run.add_int(digit)
    } else if not is_separator(char) {
      run.push_char(char)
    }
  }

  if not run.is_empty() { parts.push(Part.from_run(run)) }
  parts
}

expect key("A-9") < key("A-10")
expect key("A-9-30") < key("A-10-2") and key("A-10") < key("B-1")
expect key("A-9") < key("A-9b") and key("A-9b") < key("A-10")
expect key("a 007") == key("A7") and key("A-00") == key("A0") and key("A-1-2") != key("A-12")
expect key("棚９-2") < key("棚１０-1")
expect key("99999999999999999999") < key("100000000000000000000")

test "labels are in the order of their numbers" (a: u64, b: u64) {
  expect (key("Bay {a}") < key("Bay {b}")) == (a < b)
}
