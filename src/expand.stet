// Turns a request into the documents that it names, and the parts that the catalog doesn't have.
import time { Date }
import ./catalog { Catalog, File, Item, Series }
import ./reference { Number, Request, Span }

// An item, with what it takes from its series and its file. `series_index` is the series' position
// in the catalog.
pub data Document {
  series: Text,
  series_index: Size,
  file: Number,
  closed_until: Date?,
  item: Item,
}

// Numbers that are missing one after another make one entry, so a range can be of any size.
pub type Entry = listed(Document) | missing(Request)

pub fn Document.new(series: Series, series_index: Size, file: File, item: Item) -> Document {
  Document {
    series: series.code,
    series_index,
    file: file.number,
    closed_until: file.closed_until,
    item,
  }
}

pub fn Document.reference(self) -> Request {
  Request { series: @series, scope: :items(@file, Span.single(@item.number)) }
}

pub fn Entry.reference(self) -> Request {
  match self {
    :listed(document) => document.reference()
    :missing(request) => request
  }
}

pub fn entries(archive: Catalog, request: Request) -> List<Entry> {
  // The entries are exactly what the request names, as the catalog has it.
  claim every entry in result { is_true_to(archive, entry) }
  claim every entry in result { is_part_of(request, entry) }
  claim lists_every_item(archive, request, result)
  claim answers_every_number(request, result)
  claim is_in_order(result)

  index = archive.find_series(request.series) else return [:missing(request)]
  series = archive.series[index]

  match request.scope {
    :everything => whole_series(series, index)
    :files(span) => some_files(series, index, span)
    :items(number, span) => {
      file = series.files[series.find_file(number) else return [:missing(request)]]
      items = file.items_within(span)
      divide(span, items.map(item => item.number)).map(segment => match segment.index {
        some(at) => :listed(Document.new(series, index, file, items[at]))
        none => :missing(Request { ..request, scope: :items(number, segment.span) })
      })
    }
  }
}

fn whole_series(series: Series, series_index: Size) -> List<Entry> {
  proved require catalog.has_files_in_order(series)

  claim is_in_order(result)
  claim every entry in result {
    entry is :listed(document)
      and document.series_index == series_index
      and is_in_series(series, document)
  }

  claim every file in series.files { lists_file(series, file, result) }

  var found = List<Entry>()
  for at, file in series.files {
    invariant every entry in found {
      entry is :listed(document) and at > 0 and document.file <= series.files[at - 1].number
    }

    found.append(whole_file(series, series_index, file))
  }

  found
}

fn some_files(series: Series, series_index: Size, span: Span) -> List<Entry> {
  proved require catalog.has_files_in_order(series)

  claim is_in_order(result)
  claim every entry in result { is_from_files(series, series_index, span, entry) }
  claim every file in series.files {
    if span.first <= file.number <= span.last { lists_file(series, file, result) }
  }

  claim every file: Int {
    if span.first <= file <= span.last {
      any entry in result { is_about_file(entry, file) }
    }
  }

  segments = divide(span, series.files.map(file => file.number))
  var found = List<Entry>()
  for at, segment in segments {
    invariant every entry in found {
      if entry is :listed(document) { at > 0 and document.file <= segments[at - 1].span.last }
    }

    invariant every done in 0..at {
      if segments[done].index is some(index) { lists_file(series, series.files[index], found) }
    }

    invariant every done in 0..at {
      any entry in found {
        every file: Int {
          if segments[done].span.first <= file <= segments[done].span.last {
            is_about_file(entry, file)
          }
        }
      }
    }

    match segment.index {
      some(index) => found.append(whole_file(series, series_index, series.files[index]))
      none => found.push(:missing(Request { series: series.code, scope: :files(segment.span) }))
    }
  }

  found
}

spec fn is_from_files(series: Series, series_index: Size, span: Span, entry: Entry) -> Bool {
  match entry {
    :listed(document) => document.series_index == series_index
      and is_in_series(series, document)
      and span.first <= document.file <= span.last
    :missing(gap) => gap.series == series.code
      and gap.scope is :files(absent)
      and span.first <= absent.first
      and absent.last <= span.last
      and every file in series.files { file.number < absent.first or absent.last < file.number }
  }
}

spec fn lists_file(series: Series, file: File, found: [Entry]) -> Bool {
  every item in file.items {
    any entry in found { is_listing_of(entry, series.code, file.number, item) }
  }
}

fn whole_file(series: Series, series_index: Size, file: File) -> List<Entry> {
  file.items.map(item => :listed(Document.new(series, series_index, file, item)))
}

// Either one of the catalog's numbers, with its index, or a gap between them.
data Segment { span: Span, index: Size? }

// Divides a span among the catalog's numbers, which are in order, and the gaps between them.
fn divide(span: Span, numbers: [Number]) -> List<Segment> {
  proved require every j in 0..numbers.size {
    every i in 0..j { numbers[i] < numbers[j] }
  }

  claim every segment in result { is_segment_of(span, numbers, segment) }
  claim every j in 0..result.size {
    every i in 0..j { result[i].span.last < result[j].span.first }
  }

  claim every index, number in numbers {
    if span.first <= number <= span.last {
      any segment in result { segment.index == some(index) }
    }
  }

  // No number in a range is passed over.
  claim every number: Int {
    if span.first <= number <= span.last { is_covered(number, result) }
  }

  // The segments cover the span as far as `done`.
  var segments = List<Segment>(), done = span.first - 1
  for index, number in numbers {
    invariant done < span.first or (index > 0 and done <= numbers[index - 1])

    if number <= done or number > span.last { continue }
    if number - 1 > done {
      segments.push(Segment { span: Span { first: done + 1, last: number - 1 }, index: none })
    }

    segments.push(Segment { span: Span.single(number), index })
    done = number
  }

  if done < span.last {
    segments.push(Segment { span: Span { first: done + 1, last: span.last }, index: none })
  }

  segments
}

spec fn is_segment_of(span: Span, numbers: [Number], segment: Segment) -> Bool {
  span.first <= segment.span.first and segment.span.last <= span.last and match segment.index {
    some(at) => at < numbers.size and segment.span.first == numbers[at] == segment.span.last
    none => every number in numbers { number < segment.span.first or segment.span.last < number }
  }
}

spec fn is_covered(number: Int, segments: [Segment]) -> Bool {
  any segment in segments { segment.span.first <= number <= segment.span.last }
}

// A listed document is the catalog's own, and the catalog has nothing of what's called missing.
pub spec fn is_true_to(archive: Catalog, entry: Entry) -> Bool {
  match entry {
    :listed(document) => is_in_catalog(archive, document)
    :missing(gap) => every series in archive.series {
      every file in series.files {
        every item in file.items { not gap.names(series.code, file.number, item.number) }
      }
    }
  }
}

// The closure date is that of the item's own file, and the boxes and fragility are the item's own.
pub spec fn is_in_catalog(archive: Catalog, document: Document) -> Bool {
  series = archive.series.get(document.series_index) else return false
  is_in_series(series, document)
}

spec fn is_in_series(series: Series, document: Document) -> Bool {
  series.code == document.series and any file in series.files {
    file.number == document.file
      and file.closed_until == document.closed_until
      and file.items.has(document.item)
  }
}

// The request is for a range of items, and the catalog has each of them.
pub spec fn has_all_items(archive: Catalog, request: Request) -> Bool {
  :items(file_number, span) = request.scope else return false
  every number: Int {
    if span.first <= number <= span.last {
      any series in archive.series {
        series.code == request.series and any file in series.files {
          file.number == file_number and any item in file.items { item.number == number }
        }
      }
    }
  }
}

// A gap names at least one item, which the catalog would have to both have and lack.
pub proof fn leaves_no_gap(archive: Catalog, request: Request, entry: Entry) {
  require has_all_items(archive, request)
  require is_true_to(archive, entry) and is_part_of(request, entry)

  claim entry is :listed(_)

  if entry is :missing(gap) {
    (file, item): (Int, Int) = match gap.scope {
      :everything => (0, 0)
      :files(span) => (span.first, 0)
      :items(number, span) => (number, span.first)
    }

    prove gap.names(gap.series, file, item)
  }
}

// The entry goes no further than the request does.
pub spec fn is_part_of(request: Request, entry: Entry) -> Bool {
  match entry {
    :listed(document) => request.names(document.series, document.file, document.item.number)
    :missing(gap) => every file: Int {
      every item: Int {
        if gap.names(gap.series, file, item) { request.names(gap.series, file, item) }
      }
    }
  }
}

pub spec fn lists_every_item(archive: Catalog, request: Request, found: [Entry]) -> Bool {
  every series in archive.series {
    every file in series.files {
      every item in file.items {
        if request.names(series.code, file.number, item.number) {
          any entry in found { is_listing_of(entry, series.code, file.number, item) }
        }
      }
    }
  }
}

spec fn is_listing_of(entry: Entry, series: Text, file: Int, item: Item) -> Bool {
  entry is :listed(document)
    and document.series == series
    and document.file == file
    and document.item == item
}

// Each number in the request's range has an entry, whether or not the catalog has that number.
pub spec fn answers_every_number(request: Request, found: [Entry]) -> Bool {
  match request.scope {
    :everything => found.size > 0
    :files(span) => every file: Int {
      if span.first <= file <= span.last {
        any entry in found { is_about_file(entry, file) }
      }
    }
    :items(file, span) => every item: Int {
      if span.first <= item <= span.last {
        any entry in found { is_about_item(entry, file, item) }
      }
    }
  }
}

// No document is listed twice, and item 10 comes after item 9, as file 10 does after file 9.
pub spec fn is_in_order(found: [Entry]) -> Bool {
  every j in 0..found.size {
    every i in 0..j {
      if found[i] is :listed(a) and found[j] is :listed(b) {
        a.file < b.file or (a.file == b.file and a.item.number < b.item.number)
      }
    }
  }
}

spec fn is_about_file(entry: Entry, file: Int) -> Bool {
  match entry {
    :listed(document) => document.file == file
    :missing(gap) => gap.scope is :files(span) and span.first <= file <= span.last
  }
}

spec fn is_about_item(entry: Entry, file: Int, item: Int) -> Bool {
  match entry {
    :listed(document) => document.file == file and document.item.number == item
    :missing(gap) => gap.names(gap.series, file, item)
  }
}
