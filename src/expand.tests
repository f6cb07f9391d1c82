// Lists what a line expands to in the sample, with a question mark after what's missing.
fn expanded(line: Str) -> Text {
  archive = Catalog.sample()
  found = reference.parse(line).flat_map(request => entries(archive, request))
  found.map(entry => "{entry.reference()}{if entry is :missing(_) { "?" } else { "" }}").join(" ")
}

test "items, files and series expand in order" {
  expect expanded("HO 45/9/9-11") == "HO 45/9/9 HO 45/9/10 HO 45/9/11"
  expect expanded("ADM 9/3") == "ADM 9/3/1 ADM 9/3/2"
  expect expanded("ADM 10") == "ADM 10/1/1 ADM 10/1/2 ADM 10/1/3 ADM 10/2/1 ADM 10/2/2"
}

test "what the catalog lacks is reported" {
  expect expanded("FO 371/1") == "FO 371/1?"
  expect expanded("HO 45/7/1-3") == "HO 45/7/1-3?"
  expect expanded("HO 45/10/0-9")
    == "HO 45/10/0? HO 45/10/1 HO 45/10/2 HO 45/10/3? HO 45/10/4 HO 45/10/5-9?"
  expect expanded("ADM 9/3-5") == "ADM 9/3/1 ADM 9/3/2 ADM 9/4-5?"
}

test "the widest range costs no more than the file" {
  expect expanded("ADM 9/3/1-9223372036854775807")
    == "ADM 9/3/1 ADM 9/3/2 ADM 9/3/3-9223372036854775807?"
}

type Small = Int where 0 <= it <= 12

test "each number in a span is either found or in one gap" (
  present: List<Small>,
  a: Small,
  b: Small,
) {
  var numbers: List<Number> = present.sorted().map(number => number)
  numbers.dedup()
  span = Span { first: min(a, b), last: max(a, b) }

  var found = List<(Int, Size?)>(), expected = List<(Int, Size?)>()
  for segment in divide(span, numbers) {
    for number in segment.span.first..=segment.span.last { found.push((number, segment.index)) }
  }

  for number in span.first..=span.last { expected.push((number, numbers.find(number))) }
  expect found == expected
}
