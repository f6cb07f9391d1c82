// How documents are named: by series, file and item, as in HO 45/12/9.
import unicode
import ./natural

// The number of a file in its series, or of an item in its file.
pub type Number = Int where it >= 0

// The numbers from `first` to `last`, including both.
pub data Span { first: Number, last: Number } where first <= last

pub fn Span.single(number: Number) -> Span { Span { first: number, last: number } }

Span is Shown {
  fn text(self) -> Text {
    if @first == @last { "{@first}" } else { "{@first}-{@last}" }
  }
}

// The part of a series that's asked for.
pub type Scope = everything | files(Span) | items(Number, Span)

// What a reader asks for, which may or may not be in the catalog.
pub data Request { series: Text, scope: Scope }

// Whether the request includes the item with these numbers, should there be one.
pub spec fn Request.names(self, series: Text, file: Int, item: Int) -> Bool {
  @series == series and match @scope {
    :everything => true
    :files(files) => files.first <= file <= files.last
    :items(number, items) => number == file and items.first <= item <= items.last
  }
}

pub Request is Shown {
  fn text(self) -> Text {
    match @scope {
      :everything => @series
      :files(files) => "{@series}/{files}"
      :items(file, items) => "{@series}/{file}/{items}"
    }
  }
}

pub Request is FromText {
  fn read(text: Str) -> Request? {
    [request] = (parse(text) catch _ { return none }) else return none
    request
  }
}

pub table Mistake | message: Str {
  bad_series      | "Start with a series, such as HO 45."
  bad_number      | "Files and items are whole numbers, such as 9, or ranges, such as 9-12."
  huge_number     | "That number is too large."
  backward_range  | "A range goes from the lower number to the higher, such as 9-12."
  several_files   | "Items belong to one file, so give one file number before them."
  too_deep        | "A reference has at most three parts: series/file/items."
}

// Returns the one spelling of a series that the program uses, so that ho45 is HO 45.
pub fn series_code(written: Str) -> Text? {
  is_plain = written.chars.all(char => char == ' ' or not natural.is_separator(char))
  parts = natural.key(written)
  if not is_plain or parts.is_empty() { return none }
  parts.map(part => part.text).join(" ")
}

fn parse_number(written: Str) -> Number {
  digits = unicode.trim(written)
  if digits.is_empty() or not digits.bytes.all(byte => byte.is_digit()) { fail Mistake.bad_number }
  Number.of(digits.to_int() else fail Mistake.huge_number) else panic("digits have no sign")
}

fn parse_span(written: Str) -> Span {
  (start, end) = written.cut('-')
  first = parse_number(start)
  last = parse_number(end else start)
  if last < first { fail Mistake.backward_range }
  Span { first, last }
}

// Reads a line such as "HO 45/12/3-5,9", which has a request for each range in its last part.
pub fn parse(line: Str) -> List<Request> {
  // Printed guides write their ranges with an en dash.
  plain = unicode.trim(line).replace("–", "-")
  levels = plain.split('/').list()
  series = series_code(levels[0]) else fail Mistake.bad_series
  match levels {
    [_] => [Request { series, scope: :everything }]
    [_, files] => files.split(',').map(span => Request { series, scope: :files(parse_span(span)) })
    [_, file, items] => {
      if file.has('-') or file.has(',') { fail Mistake.several_files }
      number = parse_number(file)
      items.split(',').map(span => Request { series, scope: :items(number, parse_span(span)) })
    }
    else => fail Mistake.too_deep
  }
}

// Sorts the requests, and joins those that overlap or follow on, so that 10, 9 and 8-9 become 8-10.
pub fn merged(requests: [Request]) -> List<Request> {
  claim name_the_same(requests, result)
  claim if are_items(requests) { are_items(result) }
  claim are_in_order(result)

  // Most arrive in order, so joining them first leaves far fewer to sort.
  join_neighbors(in_order(join_neighbors(requests)))
}

fn in_order(requests: [Request]) -> List<Request> {
  claim is_permutation(result, requests) and are_in_order(result)

  // Whole files are kept together, or an item between two of them would stop them being joined.
  sorted = requests.sorted_by(request => (natural.key(request.series), request.scope.rank()))
  prove sorted.sorted(
    (a, b) => (natural.key(a.series), a.scope.rank()) < (natural.key(b.series), b.scope.rank())
  )
  sorted
}

pub spec fn any_names(requests: [Request], series: Text, file: Int, item: Int) -> Bool {
  any request in requests { request.names(series, file, item) }
}

pub spec fn name_the_same(some_requests: [Request], others: [Request]) -> Bool {
  every series: Text {
    every file: Int {
      every item: Int {
        any_names(some_requests, series, file, item) == any_names(others, series, file, item)
      }
    }
  }
}

pub spec fn are_items(requests: [Request]) -> Bool {
  every request in requests { request.scope is :items(_, _) }
}

// Within a series, file 10 never comes before file 9, nor item 10 before item 9 of the same file.
pub spec fn are_in_order(requests: [Request]) -> Bool {
  requests.sorted((a, b) => {
    a.series == b.series
      and a.scope is :items(file, items)
      and b.scope is :items(other_file, others)
      and (file, items.first) < (other_file, others.first)
  })
}

// A key for sorting, by which a whole series or file comes before its parts.
pub fn Request.place(self) -> (List<natural.Part>, (Int, Int)) {
  (natural.key(@series), @scope.start())
}

fn Scope.rank(self) -> (Bool, (Int, Int)) { (self is :items(_, _), @start()) }

fn Scope.start(self) -> (Int, Int) {
  match self {
    :everything => (-1, -1)
    :files(files) => (files.first, -1)
    :items(file, items) => (file, items.first)
  }
}

fn join_neighbors(requests: [Request]) -> List<Request> {
  claim name_the_same(requests, result)
  claim if are_items(requests) { are_items(result) }
  claim if are_in_order(requests) { are_in_order(result) }

  var joined = List<Request>()
  for at, request in requests {
    invariant every each in joined {
      any first in requests[..at] { starts_alike(first, each) }
    }

    if joined.last() is some(last)
        and last.series == request.series
        and last.scope.join(request.scope) is some(scope) {
      joined[joined.size - 1].scope = scope
    } else {
      joined.push(request)
    }
  }

  joined
}

spec fn starts_alike(first: Request, joined: Request) -> Bool {
  if joined.scope is :items(file, items) {
    first.series == joined.series
      and first.scope is :items(other_file, others)
      and other_file == file
      and others.first == items.first
  }
}

fn Scope.join(self, next: Scope) -> Scope? {
  match (self, next) {
    (:everything, :everything) => :everything
    (:files(a), :files(b)) => :files(try a.join(b))
    (:items(file, a), :items(other, b)) if file == other => :items(file, try a.join(b))
    else => none
  }
}

fn Span.join(self, next: Span) -> Span? {
  if next.first < @first or next.first - 1 > @last { return none }
  Span { first: @first, last: max(@last, next.last) }
}
