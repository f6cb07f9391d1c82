// The proofs of shelf order take `key` as given, so this compares it with labels of known meaning.
table Word | written: Str | rank: Int {
  a        | "A"          | 0
  small_a  | "a"          | 0
  annex    | "Annex"      | 1
  b        | "b"          | 2
}

table Gap | written: Str {
  space   | " "
  dash    | "-"
  slash   | "/"
  several | ". "
}

table Amount | value: Int {
  zero       | 0
  two        | 2
  nine       | 9
  ten        | 10
  nineteen   | 19
  hundred    | 100
}

type Token = word(Word) | number(Amount, is_padded: Bool)

fn label_of(tokens: [Token], gap: Gap) -> Text {
  written: List<Text> = tokens.map(token => match token {
    :word(word) => "{word.written}"
    :number(amount, is_padded) => amount.value.zero_pad(if is_padded { 4 } else { 1 })
  })

  written.join(gap.written)
}

fn meaning_of(tokens: [Token]) -> List<(Int, Int)> {
  tokens.map(token => match token {
    :number(amount, _) => (0, amount.value)
    :word(word) => (1, word.rank)
  })
}

test "labels compare part by part, however they're spelled" (
  start: List<Token>,
  ends: (List<Token>, List<Token>),
  gaps: (Gap, Gap),
) {
  (a, b) = (start + ends.0, start + ends.1)
  (first, second) = (key(label_of(a, gaps.0)), key(label_of(b, gaps.1)))
  expect (first < second) == (meaning_of(a) < meaning_of(b))
  expect (first == second) == (meaning_of(a) == meaning_of(b))
}
