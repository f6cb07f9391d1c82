// What the archive holds, where it's kept, and when the porters deliver.
import io
import json { Json }
import time { Date, TimeOfDay }
import ./box_id { BoxId }
import ./natural
import ./reference { Number, Span }
import ./restrictions { Restrictions }

// These are printed on slips, where a line break could pass for an instruction to the porter.
pub type Label = Text where is_one_line(it), "must be one line of text"

fn is_one_line(text: Str) -> Bool {
  not text.is_blank() and not text.chars.any(char => char.is_unsafe_to_print())
}

pub type Limit = Int where it >= 1

// A delivery round takes the orders that are placed before `order_by` on the day.
pub data Round { order_by: TimeOfDay, arrives: TimeOfDay }
  where order_by <= arrives, "can't arrive before its order_by",
    arrives.second == 0 and arrives.ms == 0, "must arrive on a whole minute"

// `box` holds the original, and `copy_box` holds a copy, such as a microfilm.
pub data Item {
  number: Number,
  title: Label,
  box: Label,
  fragile: Bool = false,
  copy_box: Label? = none,
}

// A file opens on the day that it's closed until.
pub data File { number: Number, title: Label, closed_until: Date? = none, items: List<Item> }

pub data Series { code: Label, title: Label, files: List<File> }

// A catalog as it's written, in any order and not yet checked.
pub data Listing {
  archive: Label,
  boxes_per_round: Limit,
  rounds: List<Round>,
  shelves: Map<Label, Label>,
  series: List<Series>,
}

Listing is Json

// Rounds, series, files and items are in order, with no repeats. Every box has a shelf.
pub type Catalog {
  pub readonly archive: Text,
  pub readonly boxes_per_round: Limit,
  pub readonly rounds: List<Round>,
  pub readonly series: List<Series>,
  pub readonly restrictions: Restrictions,
  shelves: Map<Label, Label>,
  // Each box's label, by the id that all its spellings share.
  labels: Map<BoxId, Label>,
  // Where each series is in `series`, by its code.
  positions: Map<Text, Size>,
}
  claim @restrictions.are_those_of(@series)
  claim are_labels_of(@shelves, @labels)
  claim are_positions_of(@series, @positions)

  claim every j in 0..@rounds.size {
    every i in 0..j { @rounds[i].arrives < @rounds[j].arrives }
  }

  // A reference names at most one thing, and never an empty one.
  claim every j in 0..@series.size {
    every i in 0..j { @series[i].code != @series[j].code }
  }

  claim every series in @series { has_files_in_order(series) }

  // ADM 9 comes before ADM 10.
  claim has_codes_in_order(@series)

// Each box is found by its id, so no two of the labels name one box.
spec fn are_labels_of(shelves: Map<Label, Label>, labels: Map<BoxId, Label>) -> Bool {
  (every id, label in labels { BoxId.new(label) == id })
    and every box, _ in shelves { labels.get(BoxId.new(box)) == some(box) }
}

spec fn are_positions_of(series: [Series], positions: Map<Text, Size>) -> Bool {
  (every code, index in positions { index < series.size and series[index].code == code })
    and every each in series { positions.has(each.code) }
}

spec fn has_codes_in_order(series: [Series]) -> Bool {
  series.sorted((a, b) => natural.key(a.code) < natural.key(b.code))
}

pub spec fn has_files_in_order(series: Series) -> Bool {
  files = series.files
  files.size > 0
    and (every j in 0..files.size {
      every i in 0..j { files[i].number < files[j].number }
    })
    and every file in files { has_items_in_order(file) }
}

pub spec fn has_items_in_order(file: File) -> Bool {
  items = file.items
  items.size > 0 and every j in 0..items.size {
    every i in 0..j { items[i].number < items[j].number }
  }
}

pub data Invalid { reason: Text }

pub fn Catalog.load(path: Path) -> Catalog {
  claim if succeeds {
    any io.read(from, _) returned contents {
      from == path and last Catalog.parse(contents) returned parsed and identical(parsed, result)
    }
  }

  Catalog.parse(io.read(path) catch e { fail Invalid { reason: "{e}" } })
}

// An unknown field is refused, since a misspelled closed_until would open a closed file.
pub fn Catalog.parse(bytes: [u8]) -> Catalog {
  Catalog.new(json.decode_strict<Listing>(bytes) catch e { fail Invalid { reason: "{e}" } })
}

pub fn Catalog.new(take listing: Listing) -> Catalog {
  // Sorting loses and invents nothing, so every closure date and fragile mark is the archive's own.
  claim if succeeds {
    (every written in (old listing).series {
      any series in result.series { is_same_series(written, series) }
    })
      and every series in result.series {
        any written in (old listing).series { is_same_series(written, series) }
      }
  }

  claim if succeeds {
    result.boxes_per_round == (old listing).boxes_per_round
      and is_permutation(result.rounds, (old listing).rounds)
      and result.shelves == (old listing).shelves
  }

  labels = labels_of(listing.shelves)
  if listing.series.is_empty() { fail Invalid { reason: "there are no series" } }
  if listing.rounds.is_empty() { fail Invalid { reason: "there are no rounds" } }
  if first_repeat(listing.rounds, round => round.arrives) is some(round) {
    fail Invalid { reason: "two rounds arrive at {round.arrives}" }
  }

  for edit series in listing.series { series.check_and_sort(listing.shelves) }
  if first_repeat(listing.series, series => copy series.code) is some(series) {
    fail Invalid { reason: "{series.code} is listed twice" }
  }

  listing.rounds.sort_by(round => round.arrives)
  sort_by_code(edit listing.series)
  Listing { archive, boxes_per_round, rounds, shelves, series } = take listing
  restrictions = Restrictions.new(series)
  positions = positions_of(series)
  Catalog { archive, boxes_per_round, rounds, series, restrictions, shelves, labels, positions }
}

fn positions_of(series: [Series]) -> Map<Text, Size> {
  claim are_positions_of(series, result)

  var positions = Map<Text, Size>()
  for index, each in series { positions[each.code] = index }
  positions
}

// A box with two spellings would be fetched twice, and one of them could hide a closed file.
fn labels_of(shelves: Map<Label, Label>) -> Map<BoxId, Label> {
  claim if succeeds { are_labels_of(shelves, result) }

  var labels = Map<BoxId, Label>()
  for box, _ in shelves {
    id = BoxId.new(box)
    if labels.has(id) { fail Invalid { reason: "{box} is listed twice" } }
    labels[id] = box
  }

  labels
}

fn sort_by_code(edit series: List<Series>) {
  claim is_permutation(series, old series) and has_codes_in_order(series)

  series.sort_by(each => natural.key(each.code))
}

spec fn is_same_series(written: Series, sorted: Series) -> Bool {
  reference.series_code(written.code) is some(code)
    and sorted.code == code
    and (every a in written.files {
      any b in sorted.files { is_same_file(a, b) }
    })
    and every b in sorted.files {
      any a in written.files { is_same_file(a, b) }
    }
}

spec fn is_same_file(written: File, sorted: File) -> Bool {
  sorted.number == written.number
    and sorted.closed_until == written.closed_until
    and is_permutation(sorted.items, written.items)
}

// An empty series or file is refused, since a request for it would be neither met nor refused.
fn Series.check_and_sort(edit self, shelves: Map<Label, Label>) {
  claim if succeeds { has_files_in_order(self) and is_same_series(old self, self) }

  @code = reference.series_code(@code)
    else fail Invalid { reason: "the code {@code} may have only letters, digits and spaces" }
  if @files.is_empty() { fail Invalid { reason: "{@code} has no files" } }
  if first_repeat(@files, file => file.number) is some(file) {
    fail Invalid { reason: "{@code}/{file.number} is listed twice" }
  }

  @files.sort_by(file => file.number)
  for edit file in @files { file.check_and_sort("{@code}/{file.number}", shelves) }
}

fn File.check_and_sort(edit self, name: Str, shelves: Map<Label, Label>) {
  claim if succeeds { has_items_in_order(self) }
  claim is_same_file(old self, self)

  if @items.is_empty() { fail Invalid { reason: "{name} has no items" } }
  if first_repeat(@items, item => item.number) is some(item) {
    fail Invalid { reason: "{name}/{item.number} is listed twice" }
  }

  @items.sort_by(item => item.number)
  for item in @items {
    for box in [item.box, item.copy_box else item.box] {
      if not shelves.has(box) {
        fail Invalid { reason: "{name}/{item.number} is in {box}, which has no shelf" }
      }
    }
  }
}

fn first_repeat<T: Copy, K: Key + Copy + Owned>(values: [T], key: fn(T) -> K) -> T? {
  claim if result is none {
    every j in 0..values.size {
      every i in 0..j { key(values[i]) != key(values[j]) }
    }
  }

  var seen = Set<K>()
  for value in values {
    if not seen.add(key(value)) { return value }
  }

  none
}

pub fn Catalog.find_series(self, code: Text) -> Size? {
  claim match result {
    some(index) => index < @series.size and @series[index].code == code
    none => every series in @series { series.code != code }
  }

  @positions.get(code)
}

pub fn Series.find_file(self, number: Number) -> Size? {
  proved require has_files_in_order(self)

  claim match result {
    some(index) => index < @files.size and @files[index].number == number
    none => every file in @files { file.number != number }
  }

  index = @files.partition_point(file => file.number < number)
  if index < @files.size and @files[index].number == number { index } else { none }
}

pub fn File.items_within(self, span: Span) -> [Item] {
  proved require has_items_in_order(self)

  claim every item in result { @items.has(item) }
  claim every item in @items {
    if span.first <= item.number <= span.last { result.has(item) }
  }

  claim every j in 0..result.size {
    every i in 0..j { result[i].number < result[j].number }
  }

  start = @items.partition_point(item => item.number < span.first)
  end = @items.partition_point(item => item.number <= span.last)
  @items[start..end]
}

pub fn Catalog.shelf_of(self, box: Str) -> Text {
  @shelves.get(box) else panic("every box in the catalog has a shelf")
}

// A slip may name a box that the catalog no longer has.
pub fn Catalog.find_shelf(self, box: Str) -> Text? { copy try @shelves.get(box) }

// Returns this catalog's label for a box that an earlier one may have spelled another way.
pub fn Catalog.spelling_of(self, box: Text) -> Text {
  claim BoxId.new(result) == BoxId.new(box)
  claim every label, _ in @shelves {
    if BoxId.new(label) == BoxId.new(box) { result == label }
  }

  if @shelves.has(box) { return box }
  @labels.get(BoxId.new(box)) else box
}

const sample_json: [u8] = embed "../sample/catalog.json"

// A small invented archive, for trying the program.
pub fn Catalog.sample() -> Catalog {
  Catalog.parse(sample_json) catch _ { panic("the sample is a valid catalog") }
}
