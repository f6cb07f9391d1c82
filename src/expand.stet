// Turns a request into the documents that it names, and the parts that the catalog doesn't have.
import time { Date }
import ./catalog { Catalog, File, Item, Series }
import ./reference { Number, Request, Span }

// An item, with what it takes from its series and its file. `series_index` is the series' position
// in the catalog.
pub data Document {
  series: Text,
  series_index: Size,
  file: Number,
  closed_until: Date?,
  item: Item,
}

// Numbers that are missing one after another make one entry, so a range can be of any size.
pub type Entry = listed(Document) | missing(Request)

pub fn Document.new(series: Series, series_index: Size, file: File, item: Item) -> Document {
  Document {
    series: series.code,
    series_index,
    file: file.number,
    closed_until: file.closed_until,
    item,
  }
}

pub fn Document.reference(self) -> Request {
  Request { series: @series, scope: :items(@file, Span.single(@item.number)) }
}

pub fn Entry.reference(self) -> Request {
  match self {
    :listed(document) => document.reference()
    :missing(request) => request
  }
}

// The entries are in the catalog's order.
pub fn entries(archive: Catalog, request: Request) -> List<Entry> {
  index = archive.series.find_where(series => series.code == request.series)
    else return [:missing(request)]
  series = archive.series[index]

  match request.scope {
    :everything => series.files.flat_map(file => whole_file(series, index, file))
    :files(span) => divide(span, series.files.map(file => file.number)).flat_map(piece => {
      match piece.index {
        some(at) => whole_file(series, index, series.files[at])
        none => [:missing(Request { ..request, scope: :files(piece.span) })]
      }
    })
    :items(number, span) => {
      file = series.files.first_where(file => file.number == number) else return [:missing(request)]
      divide(span, file.items.map(item => item.number)).map(piece => match piece.index {
        some(at) => :listed(Document.new(series, index, file, file.items[at]))
        none => :missing(Request { ..request, scope: :items(number, piece.span) })
      })
    }
  }
}

fn whole_file(series: Series, series_index: Size, file: File) -> List<Entry> {
  file.items.map(item => :listed(Document.new(series, series_index, file, item)))
}

// Either one of the catalog's numbers, with its index, or a gap between them.
data Piece { span: Span, index: Size? }

// Divides a span among the catalog's numbers, which are in order, and the gaps between them.
fn divide(span: Span, numbers: [Number]) -> List<Piece> {
  // No number in a range is passed over.
  claim every number: Int {
    if span.first <= number <= span.last { is_covered(number, result) }
  }

  // The pieces cover the span as far as `done`.
  var pieces = List<Piece>(), done = span.first - 1
  for index, number in numbers {
    if number <= done or number > span.last { continue }
    if number - 1 > done {
      pieces.push(Piece { span: Span { first: done + 1, last: number - 1 }, index: none })
    }

    pieces.push(Piece { span: Span.single(number), index })
    done = number
  }

  if done < span.last {
    pieces.push(Piece { span: Span { first: done + 1, last: span.last }, index: none })
  }

  pieces
}

spec fn is_covered(number: Int, pieces: [Piece]) -> Bool {
  any piece in pieces { piece.span.first <= number <= piece.span.last }
}
