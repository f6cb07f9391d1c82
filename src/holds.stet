// What other readers' slips keep from this reader for the day.
import time { Date }
import ./access { Source }
import ./arrival { Arrival }
import ./catalog { Catalog, Item }
import ./expand { Document }

// An item's original or its copy. They're on different shelves, so they're held apart.
data Piece { series: Text, file: Int, item: Int, is_copy: Bool }

fn Piece.new(document: Document, is_copy: Bool) -> Piece {
  Piece { series: document.series, file: document.file, item: document.item.number, is_copy }
}

// Nothing can come from one of `boxes`. Any other box can still bring what isn't in `pieces`.
pub type Holds { boxes: Set<Text>, pieces: Set<Piece> }

pub fn Holds.empty() -> Holds { Holds { boxes: Set(), pieces: Set() } }

pub fn Holds.new(archive: Catalog, day: Date, slips: [Arrival]) -> Holds {
  var holds = Holds.empty()
  for slip in slips {
    if not slip.is_returned { holds.add(archive, day, slip) }
  }

  holds
}

pub fn Holds.cover(self, document: Document, source: Source) -> Bool {
  @boxes.has(source.box) or @pieces.has(Piece.new(document, source.is_copy))
}

fn Holds.add(edit self, archive: Catalog, day: Date, slip: Arrival) {
  current = slip.rechecked(archive, day)
  box = current.booking.box
  if slip.is_whole or current.is_in_doubt() or access.can_issue_whole(archive, box, day) {
    _ = @boxes.add(box)
  }

  // An item is held wherever it is now, since its box may only have been renamed.
  for pull in slip.named(archive) {
    _ = @pieces.add(Piece.new(pull.document, pull.is_copy))
    if box_of(pull.document.item, pull.is_copy) is some(home)
        and access.can_issue_whole(archive, home, day) {
      _ = @boxes.add(home)
    }
  }
}

fn box_of(item: Item, is_copy: Bool) -> Text? {
  if is_copy { item.copy_box } else { item.box }
}
