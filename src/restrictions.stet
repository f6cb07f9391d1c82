// Which boxes hold something closed or fragile. This is worked out once for a catalog, since each
// of a day's thousands of slips has to be checked against it.
import time { Date }
import ./catalog { File, Item, Series }

// `closed_until` has the last day on which anything in the box opens.
pub type Restrictions { fragile: Set<Text>, closed_until: Map<Text, Date> }

pub fn Restrictions.new(all_series: [Series]) -> Restrictions {
  claim every box: Text {
    every day: Date {
      result.apply_to(box, day) == any series in all_series {
        any file in series.files { restricts(file, file.items, box, day) }
      }
    }
  }

  var found = Restrictions { fragile: Set(), closed_until: Map() }
  for series in all_series {
    for file in series.files { found.add_file(file) }
  }

  found
}

pub fn Restrictions.apply_to(self, box: Str, day: Date) -> Bool {
  @fragile.has(box) or (@closed_until.get(box) is some(until) and day < until)
}

fn Restrictions.add_file(edit self, file: File) {
  for item in file.items {
    if item.fragile { _ = @fragile.add(item.box) }
    until = file.closed_until else continue
    @close(item.box, until)
    if item.copy_box is some(box) { @close(box, until) }
  }
}

fn Restrictions.close(edit self, box: Text, until: Date) {
  edit latest = @closed_until.get_or_insert(box, until)
  if latest < until { latest = until }
}

spec fn restricts(file: File, items: [Item], box: Text, day: Date) -> Bool {
  any item in items {
    is_inside = item.box == box or (item.copy_box is some(other) and other == box)
    (item.fragile and item.box == box)
      or (is_inside and file.closed_until is some(until) and day < until)
  }
}
