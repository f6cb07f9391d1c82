// What a reader may see on a given day.
import time { Date }
import ./catalog { Catalog, File, Item }
import ./expand { Document }
import ./reference { Request }

// Where a document is taken from.
pub data Source { box: Text, is_copy: Bool }

pub type Access = allowed(Source) | closed(until: Date) | fragile_with_no_copy

pub fn decide(document: Document, day: Date) -> Access {
  // Nobody is handed a closed document or a fragile original.
  claim if result is :allowed(source) { is_safe(document, source, day) }

  // Nothing else is withheld, and a copy only stands in for what's fragile.
  claim match result {
    :allowed(source) => source.is_copy == document.item.fragile
    :closed(until) => document.closed_until == some(until) and day < until
    :fragile_with_no_copy => document.item.fragile and document.item.copy_box is none
  }

  if document.closed_until is some(until) and day < until { return :closed(until) }
  if not document.item.fragile {
    return :allowed(Source { box: document.item.box, is_copy: false })
  }

  box = document.item.copy_box else return :fragile_with_no_copy
  :allowed(Source { box, is_copy: true })
}

pub spec fn is_safe(document: Document, source: Source, day: Date) -> Bool {
  item = document.item
  has_opened(document.closed_until, day)
    and if source.is_copy {
      item.copy_box == some(source.box) and item.fragile
    } else {
      item.box == source.box and not item.fragile
    }
}

// This goes by the reference alone, as a porter does, and trusts nothing else in the document.
// Whatever the catalog has under that reference is open, and is in the source's box. It's issued as
// a copy exactly if it's fragile.
pub spec fn is_safe_in(archive: Catalog, document: Document, source: Source, day: Date) -> Bool {
  every series in archive.series {
    every file in series.files {
      every item in file.items {
        if series.code == document.series
            and file.number == document.file
            and item.number == document.item.number {
          may_issue(file, item, source, day)
        }
      }
    }
  }
}

// Returns whether the catalog has all that the request names, and would issue it from this source.
pub fn comes_from(archive: Catalog, request: Request, source: Source, day: Date) -> Bool {
  claim if result { names_only_safe(archive, request, source, day) }
  claim if names_only_safe(archive, request, source, day)
      and expand.has_all_items(archive, request) {
    result
  }

  entries = expand.entries(archive, request)
  prove every entry in entries {
    if expand.has_all_items(archive, request) { entry is :listed(_) }
  } by {
    if expand.has_all_items(archive, request) { expand.leaves_no_gap(archive, request, entry) }
  }

  prove every entry in entries {
    if names_only_safe(archive, request, source, day) and entry is :listed(document) {
      is_safe(document, source, day)
    }
  }

  entries.all(entry => entry is :listed(document) and decide(document, day) == :allowed(source))
}

// What `is_safe_in` says of one document, this says of every item that a request names.
pub spec fn names_only_safe(archive: Catalog, request: Request, source: Source, day: Date) -> Bool {
  every series in archive.series {
    every file in series.files {
      every item in file.items {
        if request.names(series.code, file.number, item.number) {
          may_issue(file, item, source, day)
        }
      }
    }
  }
}

spec fn may_issue(file: File, item: Item, source: Source, day: Date) -> Bool {
  has_opened(file.closed_until, day)
    and source.is_copy == item.fragile
    and some(source.box) == if source.is_copy { item.copy_box } else { some(item.box) }
}

spec fn has_opened(closed_until: Date?, day: Date) -> Bool {
  if closed_until is some(until) { until <= day } else { true }
}

// This looks at the whole catalog, since a box can hold parts of any files, whatever was asked for.
pub fn can_issue_whole(archive: Catalog, box: Str, day: Date) -> Bool {
  claim result == holds_nothing_restricted(archive, box, day)

  not archive.restrictions.apply_to(box, day)
}

// Everything in the box is open, whether it's an original or a copy, and no original is fragile.
pub spec fn holds_nothing_restricted(archive: Catalog, box: Str, day: Date) -> Bool {
  every series in archive.series {
    every file in series.files {
      every item in file.items {
        holds_original = item.box == box
        holds_copy = item.copy_box is some(other) and other == box
        (if holds_original or holds_copy { has_opened(file.closed_until, day) })
          and not (holds_original and item.fragile)
      }
    }
  }
}
