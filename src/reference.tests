fn understood(line: Str) -> Text { parse(line).map(request => "{request}").join("; ") }

test "a line names a series, some files or some items" {
  expect understood("HO 45") == "HO 45"
  expect understood("HO 45/9-12") == "HO 45/9-12"
  expect understood("HO 45/12/3-5,9") == "HO 45/12/3-5; HO 45/12/9"
}

test "spelling is forgiven" {
  expect understood(" ho45 / 012 / 9 – 10 ") == "HO 45/12/9-10"
  expect understood("HO 45/9-9") == "HO 45/9"
}

test "a line that makes no sense is refused with a reason" {
  expect parse(each("", " ", "/1", "HO-45/1", "HO 45, FO 1")) fails :bad_series
  expect parse(each("A/", "A/x", "A/1/", "A/1/-3", "A/1/+3", "A/1/1-2-3", "A/1,")) fails :bad_number
  expect parse("A/1/1-9223372036854775808") fails :huge_number
  expect parse("A/1/10-9") fails :backward_range
  expect parse(each("A/1-2/3", "A/1,2/3")) fails :several_files
  expect parse("A/1/2/3") fails :too_deep
}

test "a request reads back as it's printed" (scope: Scope) {
  request = Request { series: "HO 45", scope }
  expect parse("{request}") == [request]
}

test "any line gives requests or a reason" (line: Text) {
  requests = parse(line) catch _ { return }
  expect not requests.is_empty()
}
