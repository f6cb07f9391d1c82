// What other readers' slips keep from this reader for the day.
import time { Date }
import ./access { Source }
import ./arrival { Arrival }
import ./box_id { BoxId }
import ./catalog { Catalog, Item }
import ./expand { Document }
import ./standing { Standing }

// An item's original or its copy. They're on different shelves, so they're held apart.
data Piece { series: Text, file: Int, item: Int, is_copy: Bool }

fn Piece.new(document: Document, is_copy: Bool) -> Piece {
  Piece { series: document.series, file: document.file, item: document.item.number, is_copy }
}

// The box that a slip names, the items that it lists, and the boxes that those are in now. An item
// is followed to wherever it is, since its box may only have been renamed.
data Reach { box: Text, pieces: List<Piece>, homes: Set<Text> }

fn Reach.new(archive: Catalog, slip: Arrival) -> Reach {
  claim result.box == slip.booking_in(archive).box
  claim every piece: Piece {
    result.pieces.has(piece) == keeps_piece(slip, archive, piece)
  }

  claim every box: Text { result.homes.has(box) == lists_part_of(slip, archive, box) }

  pulls = slip.named(archive)
  homes = pulls.filter_map(pull => box_of(pull.document.item, pull.is_copy))
  prove every box: Text { homes.has(box) == lists_part_of(slip, archive, box) }

  Reach {
    box: slip.booking_in(archive).box,
    pieces: pulls.map(pull => Piece.new(pull.document, pull.is_copy)),
    homes: Set.of(homes),
  }
}

// A box that has left the catalog keeps its slip's spelling, so two slips may spell it differently.
fn Reach.extends_to(self, box: Text) -> Bool {
  BoxId.new(@box) == BoxId.new(box) or @homes.has(box)
}

fn box_of(item: Item, is_copy: Bool) -> Text? {
  if is_copy { item.copy_box } else { item.box }
}

// Nothing can come from one of `boxes`. Any other box can still bring what isn't in `pieces`.
pub type Holds { boxes: Set<Text>, pieces: Set<Piece> }

pub fn Holds.empty() -> Holds { Holds { boxes: Set(), pieces: Set() } }

pub fn Holds.new(archive: Catalog, day: Date, slips: [Arrival]) -> Holds {
  claim result.are_those_of(archive, day, slips)

  var holds = Holds.empty()
  for slip in slips {
    if not slip.is_returned { holds.add(archive, day, slip) }
  }

  holds
}

pub fn Holds.cover(self, document: Document, source: Source) -> Bool {
  @boxes.has(source.box) or @pieces.has(Piece.new(document, source.is_copy))
}

// What a reader needs of a promise: no slip that's still out lists the item, and any that's for its
// box is an extract that's right, of a box that won't go whole.
pub spec fn is_free(
  archive: Catalog,
  day: Date,
  slips: [Arrival],
  document: Document,
  source: Source,
) -> Bool {
  every slip in slips {
    if not slip.is_returned {
      not slip.lists(document.series, document.file, document.item.number, source.is_copy)
        and if slip.booking_in(archive).box == source.box {
          not slip.is_whole
            and not Standing.new(archive, day, slip).is_recalled()
            and not access.holds_nothing_restricted(archive, source.box, day)
        }
    }
  }
}

pub proof fn Holds.leave_free(self, archive: Catalog, day: Date, slips: [Arrival]) {
  require @are_those_of(archive, day, slips)

  claim every document: Document {
    every source: Source {
      if expand.is_in_catalog(archive, document) and not @cover(document, source) {
        is_free(archive, day, slips, document, source)
      }
    }
  }
}

pub spec fn Holds.are_those_of(self, archive: Catalog, day: Date, slips: [Arrival]) -> Bool {
  (every box: Text {
    @boxes.has(box)
      == any slip in slips { not slip.is_returned and keeps_box(slip, archive, day, box) }
  })
    and every piece: Piece {
      @pieces.has(piece)
        == any slip in slips { not slip.is_returned and keeps_piece(slip, archive, piece) }
    }
}

// The slip holds all of the box, or holds part of it when it would go whole.
spec fn keeps_box(slip: Arrival, archive: Catalog, day: Date, box: Text) -> Bool {
  goes_whole = access.holds_nothing_restricted(archive, box, day)
  (slip.booking_in(archive).box == box
      and (slip.is_whole or Standing.new(archive, day, slip).is_recalled() or goes_whole))
    or (goes_whole and lists_part_of(slip, archive, box))
}

spec fn lists_part_of(slip: Arrival, archive: Catalog, box: Text) -> Bool {
  any series in archive.series {
    any file in series.files {
      any item in file.items {
        (item.box == box and slip.lists(series.code, file.number, item.number, is_copy: false))
          or (item.copy_box is some(other)
            and other == box
            and slip.lists(series.code, file.number, item.number, is_copy: true))
      }
    }
  }
}

spec fn keeps_piece(slip: Arrival, archive: Catalog, piece: Piece) -> Bool {
  slip.lists(piece.series, piece.file, piece.item, piece.is_copy) and any series in archive.series {
    series.code == piece.series and any file in series.files {
      file.number == piece.file and any item in file.items { item.number == piece.item }
    }
  }
}

fn Holds.add(edit self, archive: Catalog, day: Date, slip: Arrival) {
  claim every box: Text {
    @boxes.has(box) == ((old @boxes).has(box) or keeps_box(slip, archive, day, box))
  }

  claim every piece: Piece {
    @pieces.has(piece) == ((old @pieces).has(piece) or keeps_piece(slip, archive, piece))
  }

  reach = Reach.new(archive, slip)
  if holds_its_box(archive, day, slip) or access.can_issue_whole(archive, reach.box, day) {
    _ = @boxes.add(reach.box)
  }

  @pieces.extend(reach.pieces)
  @boxes.add_all(reach.homes.filter(box => access.can_issue_whole(archive, box, day)))
}

// A recalled slip holds all of the box that it names, as one that's whole does.
fn holds_its_box(archive: Catalog, day: Date, slip: Arrival) -> Bool {
  slip.is_whole or Standing.new(archive, day, slip).is_recalled()
}

// Returns the position of one of `others` that holds something that `slip` issues. A new order is
// judged by `Holds.cover`, but this slip is already written, so it's whole only if it says so.
pub fn find_rival(archive: Catalog, day: Date, slip: Arrival, others: [Arrival]) -> Size? {
  claim if result is none {
    every other in others { not is_rival(other, slip, archive, day) }
  }

  claim if result is some(at) {
    at < others.size and is_rival(others[at], slip, archive, day)
  }

  // With no rival, putting the slip back gives no original or copy to two readers.
  claim if result is none {
    every other in others { other.is_returned or share_nothing(archive, slip, other) }
  }

  wanted = Reach.new(archive, slip)
  wanted_pieces = Set.of(wanted.pieces)
  others.find_where(other => {
    held = Reach.new(archive, other)
    not other.is_returned
      and (held.pieces.any(piece => wanted_pieces.has(piece))
        or (slip.is_whole and held.extends_to(wanted.box))
        or (holds_its_box(archive, day, other) and wanted.extends_to(held.box)))
  })
}

// A slip gives the items that it lists, and all that's now in its box if it's whole.
pub spec fn share_nothing(archive: Catalog, slip: Arrival, other: Arrival) -> Bool {
  every series in archive.series {
    every file in series.files {
      every item in file.items {
        every is_copy: Bool {
          not (gives(slip, archive, series.code, file.number, item, is_copy)
            and gives(other, archive, series.code, file.number, item, is_copy))
        }
      }
    }
  }
}

spec fn gives(
  slip: Arrival,
  archive: Catalog,
  series: Text,
  file: Int,
  item: Item,
  is_copy: Bool,
) -> Bool {
  home = if is_copy { item.copy_box } else { some(item.box) }
  slip.lists(series, file, item.number, is_copy)
    or (slip.is_whole and home == some(slip.booking_in(archive).box))
}

// It's still out, and it lists one of the slip's items, or holds part of a box that the slip issues
// whole, or holds all of a box that the slip draws on.
spec fn is_rival(other: Arrival, slip: Arrival, archive: Catalog, day: Date) -> Bool {
  not other.is_returned
    and ((any piece: Piece {
      keeps_piece(other, archive, piece) and keeps_piece(slip, archive, piece)
    })
      or (slip.is_whole and draws_on(other, archive, slip.booking_in(archive).box))
      or ((other.is_whole or Standing.new(archive, day, other).is_recalled())
        and draws_on(slip, archive, other.booking_in(archive).box)))
}

spec fn draws_on(slip: Arrival, archive: Catalog, box: Text) -> Bool {
  BoxId.new(slip.booking.box) == BoxId.new(box) or lists_part_of(slip, archive, box)
}
