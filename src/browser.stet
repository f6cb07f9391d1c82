// Walks through the catalog a level at a time, for a reader who doesn't know the references.
import time { Date }
import ./access
import ./catalog { Catalog }
import ./expand
import ./plan { Refusal }
import ./reference { Request, Span }

// What's being listed: all the series, the files of one, or the items of a file.
type Level = top | series(Size) | file(Size, Size)

pub type Browser { level: Level = :top, pub selected: Size = 0 }

// `note` warns of what the reader would find on ordering it.
pub data Row { request: Request, title: Text, note: Text = "" }

pub fn Browser.new() -> Browser { Browser {} }

pub fn Browser.is_at_top(self) -> Bool { @level is :top }

pub fn Browser.can_open(self) -> Bool { @level is not :file(_, _) }

pub fn Browser.open(edit self) {
  @level = match @level {
    :top => :series(@selected)
    :series(series) => :file(series, @selected)
    :file(_, _) => return
  }

  @selected = 0
}

pub fn Browser.go_back(edit self) {
  self = match @level {
    :top => return
    :series(series) => Browser { level: :top, selected: series }
    :file(series, file) => Browser { level: :series(series), selected: file }
  }
}

pub fn Browser.title(self, archive: Catalog, day: Date) -> Text {
  if @level is :top { return "All series" }

  var parent = copy self
  parent.go_back()
  row = parent.row(archive, day, parent.selected)
  "{row.request}  {row.title}"
}

pub fn Browser.row_count(self, archive: Catalog) -> Size {
  match @level {
    :top => archive.series.size
    :series(series) => archive.series[series].files.size
    :file(series, file) => archive.series[series].files[file].items.size
  }
}

pub fn Browser.row(self, archive: Catalog, day: Date, index: Size) -> Row {
  match @level {
    :top => {
      series = archive.series[index]
      Row { request: Request { series: series.code, scope: :everything }, title: series.title }
    }
    :series(series_index) => {
      series = archive.series[series_index]
      file = series.files[index]
      Row {
        request: Request { series: series.code, scope: :files(Span.single(file.number)) },
        title: file.title,
        note: if file.closed_until is some(until) and day < until {
          "{Refusal.closed(until)}"
        } else {
          ""
        },
      }
    }
    :file(series_index, file_index) => {
      series = archive.series[series_index]
      file = series.files[file_index]
      document = expand.Document.new(series, series_index, file, file.items[index])
      note: Text = match access.decide(document, day) {
        :allowed(source) => if source.is_copy { "fragile, so a copy is issued" } else { "" }
        :closed(until) => "{Refusal.closed(until)}"
        :fragile_with_no_copy => "{Refusal.fragile}"
      }

      Row { request: document.reference(), title: document.item.title, note }
    }
  }
}
