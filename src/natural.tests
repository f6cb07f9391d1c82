// The proofs of shelf order take `key` as given, so this compares it with labels of known meaning.
table Word     | written: Str   | rank: Int {
  a            | "A"            | 0
  small_a      | "a"            | 0
  annex        | "Annex"        | 1
  b            | "b"            | 2
  soft_hyphen  | "An\u{ad}nex"  | 1
  composed     | "\u{c9}tage"   | 3
  decomposed   | "e\u{301}tage" | 3
  low_tone     | "ป่า"           | 4
  falling_tone | "ป้า"           | 5
}

table Script | zero: Char {
  ascii      | '0'
  arabic     | '٠'
  devanagari | '०'
  full_width | '０'
}

fn Script.write(self, digits: Str) -> Text {
  digits.bytes
    .map(digit => {
      "{Char.of(u32(Int(@zero) + Int(digit - '0'))) else panic("a script has ten digits")}"
    })
    .join("")
}

table Gap | written: Str {
  space   | " "
  dash    | "-"
  slash   | "/"
  several | ". "
}

table Amount | value: Int {
  zero       | 0
  two        | 2
  nine       | 9
  ten        | 10
  nineteen   | 19
  hundred    | 100
}

type Token = word(Word) | number(Amount, is_padded: Bool, script: Script)

fn label_of(tokens: [Token], gap: Gap) -> Text {
  written: List<Text> = tokens.map(token => match token {
    :word(word) => "{word.written}"
    :number(amount, is_padded, script) =>
      script.write(amount.value.zero_pad(if is_padded { 4 } else { 1 }))
  })

  written.join(gap.written)
}

fn meaning_of(tokens: [Token]) -> List<(Int, Int)> {
  tokens.map(token => match token {
    :number(amount, _, _) => (0, amount.value)
    :word(word) => (1, word.rank)
  })
}

test "labels compare part by part, however they're spelled" (
  start: List<Token>,
  ends: (List<Token>, List<Token>),
  gaps: (Gap, Gap),
) {
  (a, b) = (start + ends.0, start + ends.1)
  (first, second) = (key(label_of(a, gaps.0)), key(label_of(b, gaps.1)))
  expect (first < second) == (meaning_of(a) < meaning_of(b))
  expect (first == second) == (meaning_of(a) == meaning_of(b))
}

test "every letter, mark and number that shows counts in a label, however it's encoded" {
  plain = key("Box")
  for number in 0..0x20000 {
    char = Char.of(u32(number)) else continue
    label = "Box{char}"
    found = key(label)
    expect key(unicode.nfd(label)) == found

    // A few symbols, such as musical notes, are always encoded as another symbol and a mark.
    counts =
      unicode.nfc("{char}").chars.any(part => unicode.category(part).label[0] is 'L' | 'M' | 'N')
    expect (found != plain) == (counts and not unicode.is_default_ignorable(char))
  }
}
