import unicode

// Returns why the sample is refused once `original` has been changed to `changed`.
fn problem_after(original: Str, changed: Str) -> Text {
  _ = Catalog.parse(sample_json.replace(original, changed)) catch e { return e.reason }
  "accepted"
}

test "series, files, items and rounds are put in order" {
  var listing = json.decode<Listing>(sample_json)
  listing.rounds.reverse()
  for edit series in listing.series {
    series.code = series.code.lower_ascii()
    series.files.reverse()
    for edit file in series.files { file.items.reverse() }
  }

  sorted = Catalog.new(listing)
  expect sorted == Catalog.sample()
  expect sorted.series.map(series => copy series.code) == ["ADM 9", "ADM 10", "HO 45", "RAIL 2"]
  expect sorted.series[2].files.map(file => file.number) == [8, 9, 10, 11, 12]
  expect sorted.series[2].files[1].items.map(item => item.number).is_sorted()
}

test "nothing may be listed twice, however it's spelled" {
  expect problem_after(`"ADM 10"`, `"adm09"`) == "ADM 9 is listed twice"
  expect problem_after(`8, "title": "Street`, `9, "title": "Street`) == "HO 45/9 is listed twice"
  expect problem_after(`2, "title": "Gas`, `1, "title": "Gas`) == "HO 45/8/1 is listed twice"
  expect problem_after(`"Box 12": `, `"box-11": `) == "box-11 is listed twice"
  expect problem_after("11:15", "13:45").starts_with("two rounds arrive at 13:45")
}

fn problem_with_boxes(first: Str, second: Str) -> Text {
  problem_after(`"Box 8": `, "\"{first}\": \"A-1\", \"{second}\": \"A-1\", \"Box 8\": ")
}

test "labels that are printed alike can't be two boxes" {
  other = each("Boi\u{302}te 1", "Bo\u{ee}\u{ad}te 1")
  expect problem_with_boxes("Bo\u{ee}te 1", other) == "{other} is listed twice"
}

test "boxes may differ by a digit or a mark of any script" {
  (first, second) = each(("箱１", "箱２"), ("ป่า 1", "ป้า 1"), ("Box 1", "Box 1½"))
  expect problem_with_boxes(first, second) == "accepted"
}

// A letter, a mark or a numeral of a label. Those with the same `meaning` differ only in case or
// encoding.
table Sign      | written: Str | meaning: Str {
  h             | "h"          | "h"
  capital_h     | "H"          | "h"
  i             | "i"          | "i"
  capital_i     | "I"          | "i"
  dotless_i     | "ı"          | "i"
  dotted_i      | "İ"          | "i"
  s             | "s"          | "s"
  sharp_s       | "ß"          | "ss"
  capital_sharp | "ẞ"          | "ss"
  sigma         | "Σ"          | "σ"
  final_sigma   | "ς"          | "σ"
  e             | "e"          | "e"
  acute         | "\u{e9}"     | "é"
  capital_acute | "E\u{301}"   | "é"
  one           | "1"          | "1"
  two           | "2"          | "2"
  wide_two      | "２"         | "2"
}

table Gap  | written: Str {
  nothing  | ""
  space    | " "
  stop     | ". "
  comma    | ","
  dash     | "–"
  quote    | "'"
  curly    | "’"
  modifier | "ʼ"
}

fn label_of(signs: [(Gap, Sign)]) -> Text {
  "Z" + signs.map(((gap, sign)) => "{gap.written}{sign.written}").join("")
}

// A gap counts only between two digits.
fn meaning_of(signs: [(Gap, Sign)]) -> Text {
  var meaning = "z"
  for (gap, sign) in signs {
    if gap is not :nothing and meaning[meaning.size - 1].is_digit() and sign.meaning[0].is_digit() {
      meaning.add(" ")
    }

    meaning.add(sign.meaning)
  }

  meaning
}

// Writes the signs again with other gaps, and with another of the signs that mean the same.
fn respelled(signs: [(Gap, Sign); 5], choices: [(Gap, u8); 5]) -> List<(Gap, Sign)> {
  List.filled_by(5, index => {
    alike = Sign.all.filter(sign => sign.meaning == signs[index].1.meaning)
    (choices[index].0, alike[choices[index].1 % alike.size])
  })
}

test "two labels are one box exactly if they have the same letters and numbers" (
  signs: [(Gap, Sign); 5],
  choices: [(Gap, u8); 5],
  changed: Sign?,
) {
  var others = respelled(signs, choices)
  if changed is some(sign) { others[2].1 = sign }
  (first, second) = (label_of(signs), label_of(others))
  is_one_box = meaning_of(signs) == meaning_of(others)
  if first != second {
    expect problem_with_boxes(first, second)
      == if is_one_box { "{second} is listed twice" } else { "accepted" }
  }

  archive = Catalog.parse(sample_json.replace("Box 8", first))
  expect archive.spelling_of(second) == if is_one_box { first } else { second }
}

test "no letter of any script makes another box by its case" {
  for number in 0..0x20000 {
    char = Char.of(u32(number)) else continue
    label = "Z{char}z"
    others = [unicode.upper(label), unicode.lower(label), unicode.fold_full(label)]
    if unicode.upper_char(char) == unicode.lower_char(char) and others[0] == "Z{char}Z" { continue }

    archive = Catalog.parse(sample_json.replace("Box 8", label))
    for other in others { expect archive.spelling_of(other) == label }
  }
}

test "a gap between numerals of any kind makes another box" {
  (first, second) = each(("Box 1,011", "Box 1011"), ("Box 7 2", "Box 072"), ("①-②", "①②"))
  expect problem_with_boxes(first, second) == "accepted"
}

test "every box needs a shelf" {
  expect problem_after(`"Box 8": `, `"Box 7": `) == "HO 45/8/1 is in Box 8, which has no shelf"
  expect problem_after(`"Film 1": `, `"Film 3": `) == "HO 45/9/7 is in Film 1, which has no shelf"
}

test "a value that can't be right is refused" {
  expect problem_after("closed_until", "closed_till").contains("Did you mean closed_until?")
  expect problem_after("2062-01-01", "2062-02-30").contains("closed_until")
  expect problem_after(`round": 3`, `round": 0`).contains("boxes_per_round")
  expect problem_after("09:45", "08:45").contains("can't arrive before")
  expect problem_after("09:45", "09:45:30").contains("whole minute")
  expect problem_after("List of crew", `List\nIssue whole`).contains("one line")
  expect problem_after("HO 45", "HO/45").contains("only letters, digits and spaces")
}

test "nothing may be empty" {
  var listing = json.decode<Listing>(sample_json)
  listing.series[0].files[0].items.clear()
  expect Catalog.new(listing) fails Invalid { reason: "HO 45/8 has no items" }
  listing.series[0].files.clear()
  expect Catalog.new(listing) fails Invalid { reason: "HO 45 has no files" }
  listing.rounds.clear()
  expect Catalog.new(listing) fails Invalid { reason: "there are no rounds" }
  listing.series.clear()
  expect Catalog.new(listing) fails Invalid { reason: "there are no series" }
}
