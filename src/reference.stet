// How documents are named: by series, file and item, as in HO 45/12/9.
import unicode
import ./natural

// The number of a file in its series, or of an item in its file.
pub type Number = Int where it >= 0

// The numbers from `first` to `last`, including both.
pub data Span { first: Number, last: Number } where first <= last

pub fn Span.single(number: Number) -> Span { Span { first: number, last: number } }

Span is Shown {
  fn text(self) -> Text {
    if @first == @last { "{@first}" } else { "{@first}-{@last}" }
  }
}

// The part of a series that's asked for.
pub type Scope = everything | files(Span) | items(Number, Span)

// What a reader asks for, which may or may not be in the catalog.
pub data Request { series: Text, scope: Scope }

// Whether the request includes the item with these numbers, should there be one.
pub spec fn Request.names(self, series: Text, file: Int, item: Int) -> Bool {
  @series == series and match @scope {
    :everything => true
    :files(files) => files.first <= file <= files.last
    :items(number, items) => number == file and items.first <= item <= items.last
  }
}

pub Request is Shown {
  fn text(self) -> Text {
    match @scope {
      :everything => @series
      :files(files) => "{@series}/{files}"
      :items(file, items) => "{@series}/{file}/{items}"
    }
  }
}

pub Request is FromText {
  fn read(text: Str) -> Request? {
    [request] = (parse(text) catch _ { return none }) else return none
    request
  }
}

pub table Mistake | message: Str {
  bad_series      | "Start with a series, such as HO 45."
  bad_number      | "Files and items are whole numbers, such as 9, or ranges, such as 9-12."
  huge_number     | "That number is too large."
  backward_range  | "A range goes from the lower number to the higher, such as 9-12."
  several_files   | "Items belong to one file, so give one file number before them."
  too_deep        | "A reference has at most three parts: series/file/items."
}

// Returns the one spelling of a series that the program uses, so that ho45 is HO 45.
pub fn series_code(written: Str) -> Text? {
  is_plain = written.chars.all(char => char == ' ' or char.is_digit() or unicode.is_letter(char))
  if not is_plain or written.is_blank() { return none }
  natural.key(written).map(part => part.text).join(" ")
}

fn parse_number(written: Str) -> Number {
  digits = unicode.trim(written)
  if digits.is_empty() or not digits.bytes.all(byte => byte.is_digit()) { fail Mistake.bad_number }
  Number.of(digits.to_int() else fail Mistake.huge_number) else panic("digits have no sign")
}

fn parse_span(written: Str) -> Span {
  (start, end) = written.cut('-')
  first = parse_number(start)
  last = parse_number(end else start)
  if last < first { fail Mistake.backward_range }
  Span { first, last }
}

// Reads a line such as "HO 45/12/3-5,9", which has a request for each range in its last part.
pub fn parse(line: Str) -> List<Request> {
  // Printed guides write their ranges with an en dash.
  plain = unicode.trim(line).replace("–", "-")
  levels = plain.split('/').list()
  series = series_code(levels[0]) else fail Mistake.bad_series
  match levels {
    [_] => [Request { series, scope: :everything }]
    [_, files] => files.split(',').map(span => Request { series, scope: :files(parse_span(span)) })
    [_, file, items] => {
      if file.has('-') or file.has(',') { fail Mistake.several_files }
      number = parse_number(file)
      items.split(',').map(span => Request { series, scope: :items(number, parse_span(span)) })
    }
    else => fail Mistake.too_deep
  }
}

// Sorts the requests, and joins those that overlap or follow on, so that 10, 9 and 8-9 become 8-10.
pub fn merged(requests: [Request]) -> List<Request> {
  // Most arrive in order, so joining them first leaves far fewer to sort.
  join_neighbors(join_neighbors(requests).sorted_by(request => request.place()))
}

// A key for sorting, by which a whole series or file comes before its parts.
pub fn Request.place(self) -> (List<natural.Part>, Int, Int) {
  series = natural.key(@series)
  match @scope {
    :everything => (series, -1, -1)
    :files(files) => (series, files.first, -1)
    :items(file, items) => (series, file, items.first)
  }
}

fn join_neighbors(requests: [Request]) -> List<Request> {
  var joined = List<Request>()
  for request in requests {
    if joined.last() is some(last)
        and last.series == request.series
        and last.scope.join(request.scope) is some(scope) {
      joined[joined.size - 1].scope = scope
    } else {
      joined.push(request)
    }
  }

  joined
}

fn Scope.join(self, next: Scope) -> Scope? {
  match (self, next) {
    (:everything, :everything) => :everything
    (:files(a), :files(b)) => :files(try a.join(b))
    (:items(file, a), :items(other, b)) if file == other => :items(file, try a.join(b))
    else => none
  }
}

fn Span.join(self, next: Span) -> Span? {
  if next.first < @first or next.first - 1 > @last { return none }
  Span { first: @first, last: max(@last, next.last) }
}
