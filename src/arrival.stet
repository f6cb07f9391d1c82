// A slip as it's saved: which box, when, and what's been asked for from it. It may no longer be
// right, so to learn what a reader can count on, make a `Standing` from it.
import ./catalog { Catalog }
import ./delivery { Delivery, Pull }
import ./expand { Document }
import ./reference { Request }
import ./schedule { Booking }

pub data Arrival {
  booking: Booking,
  is_whole: Bool,
  originals: List<Request>,
  copies: List<Request>,
  is_returned: Bool = false,
}

pub fn Arrival.new(trip: Delivery) -> Arrival {
  claim result.booking.box == trip.box and result.booking.arrives == trip.arrives
  claim result.is_whole == trip.is_whole and not result.is_returned

  // The timetable and the saved order have the same items as the slip.
  claim lists_pulls(result.originals, trip, is_copy: false)
  claim lists_pulls(result.copies, trip, is_copy: true)

  Arrival {
    booking: Booking { box: trip.box, arrives: trip.arrives },
    is_whole: trip.is_whole,
    originals: references(trip, is_copy: false),
    copies: references(trip, is_copy: true),
    is_returned: false,
  }
}

// All that its slip would hand over, as this catalog has it, whether or not that's allowed. An item
// that it names counts wherever it is now, since the box may only have been renamed.
pub fn Arrival.handed_over(self, archive: Catalog) -> List<Pull> {
  named = @named(archive)
  if @is_whole { named + contents_of(archive, @booking_in(archive).box) } else { named }
}

// The items that its slip lists, if this catalog still has them.
pub fn Arrival.named(self, archive: Catalog) -> List<Pull> {
  claim every pull in result {
    expand.is_in_catalog(archive, pull.document)
      and @lists(pull.document.series, pull.document.file, pull.document.item.number, pull.is_copy)
  }

  claim has_all_named(archive, @originals, result, is_copy: false)
  claim has_all_named(archive, @copies, result, is_copy: true)

  pulls_for(archive, @originals, is_copy: false) + pulls_for(archive, @copies, is_copy: true)
}

pub spec fn Arrival.lists(self, series: Text, file: Int, item: Int, is_copy: Bool) -> Bool {
  if is_copy {
    reference.any_names(@copies, series, file, item)
  } else {
    reference.any_names(@originals, series, file, item)
  }
}

spec fn has_all_named(archive: Catalog, requests: [Request], pulls: [Pull], is_copy: Bool) -> Bool {
  every series in archive.series {
    every file in series.files {
      every item in file.items {
        if reference.any_names(requests, series.code, file.number, item.number) {
          any pull in pulls {
            pull.is_copy == is_copy
              and pull.document.series == series.code
              and pull.document.file == file.number
              and pull.document.item == item
          }
        }
      }
    }
  }
}

fn pulls_for(archive: Catalog, requests: [Request], is_copy: Bool) -> List<Pull> {
  claim every pull in result {
    document = pull.document
    pull.is_copy == is_copy
      and expand.is_in_catalog(archive, document)
      and reference.any_names(requests, document.series, document.file, document.item.number)
  }

  claim has_all_named(archive, requests, result, is_copy)

  entries = requests.flat_map(request => expand.entries(archive, request))
  prove every request in requests { expand.lists_every_item(archive, request, entries) }

  entries.filter_map(entry => {
    if entry is :listed(document) { Pull { document, is_copy } } else { none }
  })
}

fn contents_of(archive: Catalog, box: Text) -> List<Pull> {
  var inside = List<Pull>()
  for series_index, series in archive.series {
    for file in series.files {
      for item in file.items {
        if item.box == box {
          inside.push(Pull {
            document: Document.new(series, series_index, file, item),
            is_copy: false,
          })
        }

        if item.copy_box is some(other) and other == box {
          inside.push(Pull {
            document: Document.new(series, series_index, file, item),
            is_copy: true,
          })
        }
      }
    }
  }

  inside
}

// The same box in the same round, as this catalog spells it.
pub fn Arrival.booking_in(self, archive: Catalog) -> Booking {
  Booking { ..@booking, box: archive.spelling_of(@booking.box) }
}

fn references(trip: Delivery, is_copy: Bool) -> List<Request> {
  claim lists_pulls(result, trip, is_copy)

  reference.merged(
    trip.pulls.filter(pull => pull.is_copy == is_copy).map(pull => pull.document.reference())
  )
}

spec fn lists_pulls(listed: [Request], trip: Delivery, is_copy: Bool) -> Bool {
  reference.are_items(listed) and reference.are_in_order(listed) and every series: Text {
    every file: Int {
      every item: Int {
        reference.any_names(listed, series, file, item) == any pull in trip.pulls {
          pull.is_copy == is_copy
            and pull.document.series == series
            and pull.document.file == file
            and pull.document.item.number == item
        }
      }
    }
  }
}
