fn understood(line: Str) -> Text { parse(line).map(request => "{request}").join("; ") }

test "a line names a series, some files or some items" {
  expect understood("HO 45") == "HO 45"
  expect understood("HO 45/9-12") == "HO 45/9-12"
  expect understood("HO 45/12/3-5,9") == "HO 45/12/3-5; HO 45/12/9"
}

test "spelling is forgiven" {
  expect understood(" ho45 / 012 / 9 – 10 ") == "HO 45/12/9-10"
  expect understood("HO 45/9-9") == "HO 45/9"
}

test "a line that makes no sense is refused with a reason" {
  expect parse(each("", " ", "\u{fe0f}", "/1", "HO-45/1", "HO 45, FO 1")) fails :bad_series
  expect parse(each("A/", "A/x", "A/1/", "A/1/-3", "A/1/+3", "A/1/1-2-3", "A/1,")) fails :bad_number
  expect parse("A/1/1-9223372036854775808") fails :huge_number
  expect parse("A/1/10-9") fails :backward_range
  expect parse(each("A/1-2/3", "A/1,2/3")) fails :several_files
  expect parse("A/1/2/3") fails :too_deep
}

test "a request reads back as it's printed" (scope: Scope) {
  request = Request { series: "HO 45", scope }
  expect parse("{request}") == [request]
}

test "any line gives requests or a reason" (line: Text) {
  requests = parse(line) catch _ { return }
  expect not requests.is_empty()
}

test "requests are sorted by their numbers, and joined" {
  requests =
    ["A 10", "A 9/10/1", "A 9/9/10,9,12,8-9", "A 10", "A 9/1-2,3"].flat_map(line => parse(line))
  expect "{merged(requests)}" == "[A 9/1-3, A 9/9/8-10, A 9/9/12, A 9/10/1, A 10]"
}

type Small = Int where 0 <= it <= 12

test "joining keeps exactly the same items" (ranges: List<(Bool, Small, Small)>) {
  requests = ranges.map(((is_first, a, b)) => Request {
    series: "A",
    scope: :items(if is_first { 9 } else { 10 }, Span { first: min(a, b), last: max(a, b) }),
  })

  var expected = items_of(requests).sorted()
  expected.dedup()
  expect items_of(merged(requests)) == expected
}

fn items_of(requests: [Request]) -> List<(Int, Int)> {
  var items = List<(Int, Int)>()
  for request in requests {
    :items(file, span) = request.scope else panic("only items are asked for")
    for item in span.first..=span.last { items.push((file, item)) }
  }

  items
}

// A saved order names its series in this spelling, and has to be read back.
test "a series in any letter has a spelling that can be typed back" {
  for number in 0..0x20000 {
    char = Char.of(u32(number)) else continue
    if natural.is_separator(char) { continue }
    code = series_code("a{char}1") else panic("{char} isn't a separator")
    expect series_code(code) == some(code)
  }
}

test "a series that was saved with a small ΐ among its capitals is still the same series" {
  expect series_code("ΜΑΐΟΥ 1") is some(code) and series_code("Μαΐου 1") == some(code)
}
