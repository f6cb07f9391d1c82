// Which boxes hold something closed or fragile. This is worked out once for a catalog, since each
// of a day's thousands of slips has to be checked against it.
import time { Date }
import ./catalog { File, Item, Series }

// `closed_until` has the last day on which anything in the box opens.
pub type Restrictions { fragile: Set<Text>, closed_until: Map<Text, Date> }

pub fn Restrictions.new(all_series: [Series]) -> Restrictions {
  claim result.are_those_of(all_series)

  var found = Restrictions { fragile: Set(), closed_until: Map() }
  for series in all_series { found.add_series(series) }

  found
}

pub spec fn Restrictions.are_those_of(self, all_series: [Series]) -> Bool {
  every box: Text {
    every day: Date {
      @apply_to(box, day) == any series in all_series { files_restrict(series.files, box, day) }
    }
  }
}

pub fn Restrictions.apply_to(self, box: Str, day: Date) -> Bool {
  @fragile.has(box) or (@closed_until.get(box) is some(until) and day < until)
}

fn Restrictions.add_series(edit self, series: Series) {
  claim every box: Text {
    every day: Date {
      @apply_to(box, day)
        == ((old self).apply_to(box, day) or files_restrict(series.files, box, day))
    }
  }

  for file in series.files { @add_file(file) }
}

fn Restrictions.add_file(edit self, file: File) {
  claim every box: Text {
    every day: Date {
      @apply_to(box, day)
        == ((old self).apply_to(box, day) or items_restrict(file, file.items, box, day))
    }
  }

  for at, item in file.items {
    invariant every box: Text {
      every day: Date {
        @apply_to(box, day)
          == ((old self).apply_to(box, day) or items_restrict(file, file.items[..at], box, day))
      }
    }

    if item.fragile { _ = @fragile.add(item.box) }
    until = file.closed_until else continue
    @close(item.box, until)
    if item.copy_box is some(other) { @close(other, until) }
  }
}

fn Restrictions.close(edit self, box: Text, until: Date) {
  claim every other: Text {
    every day: Date {
      @apply_to(other, day) == ((old self).apply_to(other, day) or (other == box and day < until))
    }
  }

  edit latest = @closed_until.get_or_insert(box, until)
  if latest < until { latest = until }
}

spec fn files_restrict(files: [File], box: Text, day: Date) -> Bool {
  any file in files { items_restrict(file, file.items, box, day) }
}

spec fn items_restrict(file: File, items: [Item], box: Text, day: Date) -> Bool {
  any item in items {
    is_inside = item.box == box or (item.copy_box is some(other) and other == box)
    (item.fragile and item.box == box)
      or (is_inside and file.closed_until is some(until) and day < until)
  }
}
