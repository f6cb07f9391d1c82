// One box's trip to the reading room, which is what a porter's slip describes.
import time { Date, TimeOfDay }
import ./access
import ./catalog { Catalog }
import ./expand { Document }
import ./schedule { Booking }

// An item that's wanted from a box.
pub data Pull { document: Document, is_copy: Bool }

// Unless the box is issued whole, staff keep it and hand over just its pulls.
pub data Delivery { box: Text, shelf: Text, arrives: TimeOfDay, is_whole: Bool, pulls: List<Pull> }

pub fn Delivery.new(archive: Catalog, day: Date, booking: Booking, pulls: [Pull]) -> Delivery {
  claim result.box == booking.box and result.arrives == booking.arrives
  claim result.shelf == archive.shelf_of(booking.box)
  claim result.is_whole == access.holds_nothing_restricted(archive, booking.box, day)
  claim every pull in pulls { result.pulls.has(pull) }
  claim every pull in result.pulls { pulls.has(pull) }
  claim has_items_in_order(result.pulls)

  Delivery {
    box: booking.box,
    shelf: archive.shelf_of(booking.box),
    arrives: booking.arrives,
    is_whole: access.can_issue_whole(archive, booking.box, day),
    pulls: in_catalog_order(pulls),
  }
}

// Requests may overlap, so this also drops repeats.
fn in_catalog_order(pulls: [Pull]) -> List<Pull> {
  claim every pull in pulls { result.has(pull) }
  claim every pull in result { pulls.has(pull) }
  claim has_items_in_order(result)

  var sorted = pulls.sorted_by(pull => {
    (pull.document.series_index, pull.document.file, pull.document.item.number)
  })

  sorted.dedup()
  sorted
}

// Within a file, item 10 never comes before item 9.
pub spec fn has_items_in_order(pulls: [Pull]) -> Bool {
  every later in 0..pulls.size {
    every earlier in 0..later {
      (a, b) = (pulls[earlier].document, pulls[later].document)
      if a.series_index == b.series_index and a.file == b.file { a.item.number <= b.item.number }
    }
  }
}
