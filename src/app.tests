// Compares whole visits with a slow model that's written from the rules, in small random archives.
import ./catalog { File, Item, Listing, Round, Series }
import ./fetch
import ./fixtures { at, today, today_at }
import ./recalls
import ./reference { Scope, Span }

// These straddle 9 and 10, and are few, so that boxes are shared and requests overlap.
type SeriesNumber = Int where 9 <= it <= 10
type Small = Int where 8 <= it <= 11
type BoxNumber = Int where 7 <= it <= 12
type PerRound = Int where 1 <= it <= 3

table Closure    | until: Date? {
  never_closed   | none
  opens_today    | today
  opens_tomorrow | Date { ..today, day: 7 }
}

table Spelling | before_number: Str {
  plain        | "Box "
  padded       | "Box 00"
  capitals     | "BOX-"
  initials     | "B.O.X. "
  split        | "bo x"
}

// Series 9 is ADM 9. A whole file has -1 for its item, and a whole series for its file too.
data Name { series: Int, file: Int = -1, item: Int = -1 }
Name is Ordered

fn Name.title(self) -> Text { "Paper {@series}.{@file}.{@item}" }

data Holding {
  series: SeriesNumber,
  file: Small,
  item: Small,
  box: BoxNumber,
  is_fragile: Bool,
  copy_box: BoxNumber?,
}

fn Holding.name(self) -> Name { Name { series: @series, file: @file, item: @item } }

// Each box is on a shelf such as S-9-10, which it may share.
data World {
  holdings: List<Holding>,
  closures: [Closure; 8],
  shelves: [(SeriesNumber, Small); 6],
  limit: PerRound,
  spelling: Spelling,
}

type Ask = series | files(Small, Small) | items(Small, Small, Small)

// What staff may do to the catalog during a visit.
type Change =
  | closure(SeriesNumber, Small, Closure)
  | holding(Holding)
  | withdraw(u8)
  | respell(Spelling)

type Step =
  | ask(SeriesNumber, Ask)
  | remove(u8)
  | swap(u8, u8)
  | place
  | wait
  | change(Change)
  | other_orders(SeriesNumber, Ask)
  | give_back(u8)
  | other_gives_back(u8)

fn World.apply(edit self, change: Change) {
  match change {
    :closure(series, file, closure) => @closures[(series - 9) * 4 + file - 8] = closure
    :holding(holding) => {
      @holdings.retain(other => other.name() != holding.name())
      @holdings.push(holding)
      @holdings.sort_by(each => each.name())
    }
    :withdraw(index) => if @holdings.size > 1 { _ = @holdings.remove(index % @holdings.size) }
    :respell(spelling) => @spelling = spelling
  }
}

fn World.label(self, box: Int) -> Text { "{@spelling.before_number}{box}" }

// The number of the box that a label names, in any spelling.
fn box_in(label: Str) -> Int? {
  Spelling.all.filter_map(spelling => label.strip_prefix(spelling.before_number)?.to_int()).first()
}

fn World.shelf(self, box: Int) -> (Int, Int) { (@shelves[box - 7].0, @shelves[box - 7].1) }

fn World.shelf_label(self, box: Int) -> Text { "S-{@shelf(box).0}-{@shelf(box).1}" }

fn World.closure(self, series: Int, file: Int) -> Closure { @closures[(series - 9) * 4 + file - 8] }

fn World.is_closed(self, holding: Holding) -> Bool {
  @closure(holding.series, holding.file) is :opens_tomorrow
}

fn World.can_issue_whole(self, box: Int) -> Bool {
  not @holdings.any(other => {
    is_inside = other.box == box or (other.copy_box is some(copy_box) and copy_box == box)
    (is_inside and @is_closed(other)) or (other.box == box and other.is_fragile)
  })
}

fn World.files(self, series: Int) -> List<File> {
  var files = List<File>()
  for number in reverse 8..12 {
    held = @holdings.filter(holding => holding.series == series and holding.file == number)
    items = held.reversed().map(holding => Item {
      number: holding.item,
      title: holding.name().title(),
      box: @label(holding.box),
      fragile: holding.is_fragile,
      copy_box: if holding.copy_box is some(box) { @label(box) } else { none },
    })

    if items.is_empty() { continue }
    files.push(File {
      number,
      title: "A file",
      closed_until: @closure(series, number).until,
      items,
    })
  }

  files
}

// Everything is listed backwards, which the catalog has to put right.
fn World.catalog(self) -> Catalog {
  var shelves = Map<catalog.Label, catalog.Label>()
  for box in 7..=12 { shelves[@label(box)] = @shelf_label(box) }

  Catalog.new(Listing {
    archive: "Model",
    boxes_per_round: @limit,
    rounds: [10, 9].map(hour => Round { order_by: at(hour, 0), arrives: at(hour, 30) }),
    shelves,
    series: [10, 9]
      .map(number => Series { code: "ADM {number}", title: "A series", files: @files(number) })
      .filter(series => not series.files.is_empty()),
  })
}

// The names that a request stands for, in order, whether or not the archive has them.
fn World.names(self, series: Int, scope: Scope) -> List<Name> {
  held = @holdings.filter(holding => holding.series == series).map(holding => holding.name())
  var names = List<Name>()
  match scope {
    :everything => names.append(if held.is_empty() { [Name { series }] } else { held })
    :files(span) => for file in span.first..=span.last {
      items = held.filter(name => name.file == file)
      names.append(if items.is_empty() { [Name { series, file }] } else { items })
    }
    :items(file, span) => for item in span.first..=span.last {
      names.push(Name { series, file, item })
    }
  }

  names
}

// A box on a slip, with each item that's wanted from it, and whether that's a copy.
data Trip {
  hour: Int,
  box: Int,
  is_whole: Bool,
  items: List<(Name, Bool)>,
  is_returned: Bool = false,
}

type Answer = comes(hour: Int) | refused(reason: Text)

data Model {
  world: World,
  hour: Int = 8,
  asked: List<(Int, Scope)> = [],
  placed: List<Trip> = [],
  others: List<Trip> = [],
}

fn Holding.is_in(self, box: Int, is_copy: Bool) -> Bool {
  if is_copy { @copy_box is some(other) and other == box } else { @box == box }
}

// Whether a trip's slip is right by the catalog as it is now.
fn World.is_right(self, trip: Trip) -> Bool {
  (not trip.is_whole or @can_issue_whole(trip.box))
    and trip.items.all(((name, is_copy)) => @holdings.any(holding => {
      holding.name() == name
        and not @is_closed(holding)
        and holding.is_fragile == is_copy
        and holding.is_in(trip.box, is_copy)
    }))
}

// A placed trip brings nothing if its slip is wrong, or has been returned.
fn Model.earlier(self) -> List<Trip> {
  @placed.map(trip => {
    if @world.is_right(trip) and not trip.is_returned {
      trip
    } else {
      Trip { ..trip, is_whole: false, items: [] }
    }
  })
}

// It or its box is held, or its box would go whole and part is held.
fn Model.is_in_use(self, item: (Name, Bool), box: Int) -> Bool {
  @others.filter(trip => not trip.is_returned).any(trip => {
    holds_box = trip.box == box and (trip.is_whole or not @world.is_right(trip))
    holds_part = trip.items.any(((name, is_copy)) => {
      @world.holdings.any(holding => holding.name() == name and holding.is_in(box, is_copy))
    })

    trip.items.has(item) or holds_box or (@world.can_issue_whole(box) and holds_part)
  })
}

// Returns the new trips, and the answer for each name that's asked for.
fn Model.plan(self) -> (List<Trip>, List<(Name, Answer)>) {
  var trips = List<Trip>(), answers = List<(Name, Answer)>()
  for (series, scope) in @asked {
    for name in @world.names(series, scope) { answers.push((name, @fetch(name, edit trips))) }
  }

  for edit trip in trips { trip.items.sort() }
  (trips.sorted_by(trip => (trip.hour, @world.shelf(trip.box), trip.box)), answers)
}

fn Model.fetch(self, name: Name, edit trips: List<Trip>) -> Answer {
  holding = @world.holdings.first_where(holding => holding.name() == name)
    else return :refused("not in the catalog")
  if @world.is_closed(holding) { return :refused("closed until 2027-01-07") }

  box: Int = if holding.is_fragile {
    holding.copy_box else return :refused("fragile, and has no copy")
  } else {
    holding.box
  }

  item = (name, holding.is_fragile)
  if @earlier().first_where(trip => trip.box == box) is some(trip) {
    if trip.is_returned { return :refused("box already returned") }
    if trip.is_whole or trip.items.has(item) { return :comes(trip.hour) }
    return :refused("box already ordered, so ask staff")
  }

  if @is_in_use(item, box) { return :refused("in use by another reader") }

  if not trips.any(trip => trip.box == box) {
    if @hour >= 10 { return :refused("too late for the last round") }
    hour = [9, 10].first_where(hour => {
      @hour < hour and (@placed + trips).count(trip => trip.hour == hour) < @world.limit
    }) else return :refused("over your limit of boxes")

    trips.push(Trip { hour, box, is_whole: @world.can_issue_whole(box), items: [] })
  }

  edit trip = trips.first_where(trip => trip.box == box) else panic("it has been added")
  trip.items.push_unique(item)
  :comes(trip.hour)
}

fn number_in(text: Str) -> Int { text.to_int() else panic("{text} isn't a number") }

fn numbers_in(range: Str) -> List<Int> {
  (first, last) = range.cut('-')
  List.filled_by(
    number_in(last else first) - number_in(first) + 1,
    index => number_in(first) + index,
  )
}

// Reads a printed reference, such as ADM 9/10/8-11, without the program's own parser.
fn names_in(printed: Str) -> List<Name> {
  levels = printed.trim_prefix("ADM ").split('/').list()
  series = number_in(levels[0])
  match levels {
    [_] => [Name { series }]
    [_, files] => numbers_in(files).map(file => Name { series, file })
    [_, file, items] => numbers_in(items).map(item => Name { series, file: number_in(file), item })
    else => panic("{printed} isn't a reference")
  }
}

fn App.as_model_plan(self) -> (List<Trip>, List<(Name, Answer)>) {
  trips = @plan.deliveries.map(trip => Trip {
    hour: trip.arrives.hour,
    box: box_in(trip.box) else panic("{trip.box} isn't a box"),
    is_whole: trip.is_whole,
    items: trip.pulls.map(pull => (names_in("{pull.document.reference()}")[0], pull.is_copy)),
  })

  answers = @plan.lines.flat_map(line => {
    answer: Answer = match line.outcome {
      :assigned(_, arrives) | :ordered_earlier(_, arrives) => :comes(arrives.hour)
      :refused(reason) => :refused("{reason}")
    }

    names_in("{line.entry.reference()}").map(name => (name, copy answer))
  })

  (trips, answers)
}

// A paper's rows, each split into its columns, which are two or more spaces apart.
fn cells_of(sheet: Paper) -> List<List<Text>> {
  sheet.text().lines().filter(line => not line.is_blank()).map(line => {
    line.split_text("  ").filter(cell => not cell.is_blank()).map(cell => "{cell.trim()}")
  })
}

fn Model.slips(self) -> List<List<Text>> {
  trips = @plan().0
  var rows = List<List<Text>>()
  for index, trip in trips {
    if index > 0 { rows.push(["- ".repeat(29) + "-"]) }
    rows.push([
      "{trip.hour.zero_pad(2)}:30 round",
      "Shelf {@world.shelf_label(trip.box)}",
      @world.label(trip.box),
    ])
    rows.push(["Slip {index + 1} of {trips.size} for reader R1 on 2027-01-06"])
    if trip.is_whole {
      rows.push(["Issue the whole box. The reader asked for:"])
    } else {
      rows.push(["DO NOT ISSUE THE BOX. Take out and issue only:"])
    }

    for (name, is_copy) in trip.items {
      rows.push([
        "ADM {name.series}/{name.file}/{name.item}",
        "{if is_copy { "COPY of " } else { "" }}{name.title()}",
      ])
    }
  }

  rows
}

// What a reader learns from a timetable. Each refusal is a row, which may stand for several names.
data Reading {
  trips: List<Trip> = [],
  recalled: List<Int> = [],
  refusals: List<(List<Name>, Text)> = [],
}

fn read_timetable(sheet: Paper) -> Reading {
  var reading = Reading {}, hour = 0, counts = List<(Int, Int)>(), is_refused = false
  for row in cells_of(sheet)[1..] {
    match row {
      ["Nothing is coming."] => counts.push((hour, 0))
      ["Refused"] => is_refused = true
      [range, reason] if is_refused => reading.refusals.push((names_in(range), reason))
      [clock, count] => {
        hour = number_in(clock.trim_suffix(":30"))
        counts.push((hour, number_in(count.cut(' ').0)))
      }
      [text] if box_in(text.cut(',').0) is some(box) => {
        issue = text.cut_text(", ").1
        is_whole = issue == some("whole box")
        is_returned = issue == some("returned")
        if issue == some("ask staff, as the catalog has changed") {
          reading.recalled.push(box)
        } else if not is_whole and not is_returned and issue != some("these items only") {
          panic("can't read {text}")
        }

        reading.trips.push(Trip { hour, box, is_whole, items: [], is_returned })
      }
      [text] if not is_refused => {
        range = text.trim_suffix(" (a copy, as the original is fragile)")
        edit trip = reading.trips[reading.trips.size - 1]
        for name in names_in(range) { trip.items.push((name, range != text)) }
      }
      else => panic("can't read {row}")
    }
  }

  if counts.is_empty()
      or counts.any(((round, count)) => reading.trips.count(trip => trip.hour == round) != count) {
    panic("the boxes are miscounted")
  }

  reading
}

// The placed trips and the new ones, as the timetable should list them.
fn Model.arrivals(self) -> List<Trip> {
  (new_trips, answers) = @plan()
  var trips = @earlier() + new_trips
  for holding in @world.holdings {
    if not answers.any(((name, answer)) => name == holding.name() and answer is :comes(_)) {
      continue
    }

    box: Int = if holding.is_fragile {
      holding.copy_box else panic("it comes")
    } else {
      holding.box
    }

    edit trip = trips.first_where(trip => trip.box == box) else panic("it comes")
    trip.items.push_unique((holding.name(), holding.is_fragile))
  }

  for edit trip in trips { trip.items.sort_by(((name, is_copy)) => (is_copy, name)) }
  trips.sorted_by(trip => (trip.hour, trip.box))
}

fn Model.refusals(self) -> Set<(Name, Text)> {
  Set.of(@plan().1
    .filter_map(((name, answer)) => if answer is :refused(reason) { (name, reason) } else { none }))
}

table Ask.scope(self) -> Scope {
  :series            => :everything
  :files(a, b)       => :files(Span { first: min(a, b), last: max(a, b) })
  :items(file, a, b) => :items(file, Span { first: min(a, b), last: max(a, b) })
}

const reader = Visit { ticket: "R1", day: today }

fn take_step(edit app: App, edit model: Model, step: Step) {
  count = model.asked.size
  match step {
    :ask(series, ask) => {
      app.add([Request { series: "ADM {series}", scope: ask.scope() }])
      model.asked.push_unique((series, ask.scope()))
    }
    :remove(index) => if count > 0 {
      app.remove(index % count)
      _ = model.asked.remove(index % count)
    }
    :swap(a, b) => if count > 0 {
      app.swap(a % count, b % count)
      model.asked.swap(a % count, b % count)
    }
    :wait => {
      model.hour += 1
      _ = app.set_time(today_at(model.hour, 0))
    }
    :place => {
      model.placed.append(model.plan().0)
      order = app.order() else return
      arrivals = app.history.arrivals + order.arrivals
      app.set_visit(reader, History { last_number: order.number(), arrivals }, app.others.value)
    }
    // They take no notice of holds, so that orders may clash, as old ones do.
    :other_orders(series, ask) => {
      var other = App.new(app.catalog.value, today_at(8, 0))
      other.add([Request { series: "ADM {series}", scope: ask.scope() }])
      arrivals = app.others.arrivals + other.plan.deliveries.map(trip => Arrival.new(trip))
      app.set_visit(reader, app.history.value, Others { arrivals })
      model.others.append(Model { world: model.world, asked: [(series, ask.scope())] }.plan().0)
    }
    :give_back(index) => if not model.placed.is_empty() {
      var history = copy app.history.value
      history.arrivals[index % model.placed.size].is_returned = true
      app.set_visit(reader, history, app.others.value)
      model.placed[index % model.placed.size].is_returned = true
    }
    :other_gives_back(index) => if not model.others.is_empty() {
      var others = copy app.others.value
      others.arrivals[index % model.others.size].is_returned = true
      app.set_visit(reader, app.history.value, others)
      model.others[index % model.others.size].is_returned = true
    }
    :change(change) => {
      model.world.apply(change)
      app.set_catalog(model.world.catalog())
    }
  }
}

// The word that staff should be given for a wrong slip. The reader would be handed each item that
// it names, wherever that is now, and the rest of the box if it's issued whole.
fn World.harm_of(self, trip: Trip) -> Text {
  originals = @holdings.filter(each => {
    trip.items.has((each.name(), false)) or (trip.is_whole and each.box == trip.box)
  })

  copies = @holdings.filter(each => {
    trip.items.has((each.name(), true))
      or (trip.is_whole and each.copy_box is some(box) and box == trip.box)
  })

  if (originals + copies).any(each => @is_closed(each)) { return "closed" }
  if originals.any(each => each.is_fragile) { "fragile" } else { "changed" }
}

// `more` gives the steps something to act on, as generated lists are mostly short.
fn World.filled(self, more: [Holding]) -> World {
  var world = copy self
  world.holdings.extend(more)
  world.holdings.sort_by(holding => holding.name())
  world.holdings.dedup_by(holding => holding.name())
  world
}

// The fetch list if each of the others' trips is for a reader of its own, numbered from R0.
fn Model.fetch_list(self) -> List<Text> {
  var lines = List<Text>()
  for hour in [9, 10] {
    due = @others.filter(trip => trip.hour == hour and not trip.is_returned)
    boxes = Set.of(due.map(trip => trip.box)).keys().sorted_by(box => (@world.shelf(box), box))
    if boxes.is_empty() { continue }
    if not lines.is_empty() { lines.push("") }
    lines.push("2027-01-06  {hour.zero_pad(2)}:30  {boxes.size.with_noun("box", "boxes")}")
    for box in boxes {
      lines.push("{@world.shelf_label(box)}  {@world.label(box)}")
      for index, trip in @others {
        if trip.box != box or not due.has(trip) { continue }
        items = trip.items.sorted_by(((name, is_copy)) => (is_copy, name))
        issue = if trip.is_whole { "whole box" } else { "only {items}" }
        lines.push(
          "  R{index}  {if @world.is_right(trip) { issue } else { "DO NOT ISSUE, recalled" }}"
        )
      }
    }
  }

  lines
}

// Spells out the ranges in a line of the fetch list, as the model does.
fn item_by_item(line: Str) -> Text {
  (start, some(ranges)) = line.cut_text("only ") else return line
  items = ranges.split_text(", ").list().flat_map(range => {
    names_in(range.trim_suffix(" (copy)")).map(name => (name, range.ends_with(" (copy)")))
  })

  "{start}only {items}"
}

// The originals and copies that a slip lists, and all that are in its box if `with_box`.
fn World.things_in(self, trip: Trip, with_box: Bool) -> List<(Name, Bool)> {
  @holdings.flat_map(holding => {
    [false, true]
      .filter(is_copy => {
        trip.items.has((holding.name(), is_copy)) or (with_box and holding.is_in(trip.box, is_copy))
      })
      .map(is_copy => (holding.name(), is_copy))
  })
}

// Whether another reader's trip holds the box of a returned one, or anything that it would issue.
fn World.stops_undoing(self, other: Trip, returned: Trip) -> Bool {
  holds_box = other.is_whole or not @is_right(other)
  held = @things_in(other, holds_box)
  not other.is_returned
    and ((other.box == returned.box and (holds_box or returned.is_whole))
      or @things_in(returned, returned.is_whole).any(thing => held.has(thing)))
}

// `first` gives the steps something to act on, as `more` does.
test "a visit goes as the model says" (
  drawn: World,
  more: [Holding; 16],
  is_sparse: Bool,
  first: [(SeriesNumber, Ask); 3],
  steps: List<Step>,
) {
  world = drawn.filled(more.first_items(if is_sparse { 1 } else { 16 }))
  var app = App.new(world.catalog(), today_at(8, 0)), model = Model { world }
  app.set_visit(reader, History {})

  for step in first.map(((series, ask)) => Step.ask(series, ask)) + steps.first_items(15) {
    take_step(edit app, edit model, step)
    expect app.as_model_plan() == model.plan()
    for index, _ in app.requests { expect not app.lines_of(index).is_empty() }

    // The porter and the reader see only the printed words.
    expect cells_of(app.slips) == model.slips()
    reading = read_timetable(app.timetable)
    expect reading.trips == model.arrivals()
    expect reading.recalled
      == reading.trips
        .filter(trip => trip.items.is_empty() and not trip.is_returned)
        .map(trip => trip.box)
    refused = reading.refusals.flat_map(((names, reason)) => names.map(name => (name, copy reason)))
    expect Set.of(refused) == model.refusals() and refused.size == model.refusals().size
    expect reading.refusals.map(((names, _)) => names[0]).is_sorted()
    expect timetable.refusal_count(app.plan.lines) == reading.refusals.sum(((names, reason)) => {
      if reason == "not in the catalog" { 1 } else { names.size }
    })
  }

  boxes = app.history.arrivals.filter_map(each => box_in(each.booking.box))
  expect Set.of(boxes).size == app.history.arrivals.size
}

test "whatever staff change, the slips to recall are those that the model has as wrong" (
  drawn: World,
  more: [Holding; 6],
  asks: [(SeriesNumber, Ask); 3],
  changes: [Change; 8],
) {
  world = drawn.filled(more)
  var app = App.new(world.catalog(), today_at(8, 0)), model = Model { world }
  app.set_visit(reader, History {})
  for (series, ask) in asks { take_step(edit app, edit model, :ask(series, ask)) }
  take_step(edit app, edit model, :place)
  slips =
    app.history.arrivals.map(arrival => orders.Slip { visit: reader, order_number: 1, arrival })

  for change in changes {
    take_step(edit app, edit model, :change(change))
    var expected = List<Text>(), boxes = List<Int>()
    for index, trip in model.placed {
      if not model.earlier()[index].items.is_empty() { continue }
      slip = "2027-01-06  {trip.hour.zero_pad(2)}:30  {world.label(trip.box)}  reader R1  order 1"
      expected.push("{slip}  {model.world.harm_of(trip)}")
      boxes.push(trip.box)
    }

    expect recalls.find(app.catalog, slips).map(recall => "{recall}") == expected
    expect read_timetable(app.timetable).recalled.sorted() == boxes.sorted()
  }
}

test "whatever staff change, what's in use and what's to fetch are what the model says" (
  drawn: World,
  more: [Holding; 16],
  asks: [(SeriesNumber, Small, Small); 4],
  changes: [Change; 6],
  returns: [u8; 3],
) {
  world = drawn.filled(more)
  var app = App.new(world.catalog(), today_at(8, 0)), model = Model { world }
  var steps: List<Step> = [:ask(9, :series), :ask(10, :series)]
  for (series, file, item) in asks { steps.push(:other_orders(series, :items(file, 8, item))) }
  for change in changes { steps.push(:change(change)) }
  for index in returns { steps.push(:other_gives_back(index)) }

  for step in steps {
    before = copy app.plan
    take_step(edit app, edit model, step)
    expect app.as_model_plan() == model.plan()
    if step is :other_orders(_, _) | :other_gives_back(_) {
      expect before.stands_with(today, app.holds) == (before == app.plan)
    }

    var slips = List<orders.Slip>()
    for index, arrival in app.others.arrivals {
      ticket = visit.parse_ticket("R{index}") else panic("that's a ticket")
      slips.push(orders.Slip { visit: Visit { ticket, day: today }, order_number: 1, arrival })
    }

    printed = fetch.lines(today, fetch.errands(app.catalog, slips.reversed(), none))
    expect printed.map(line => item_by_item(line)) == model.fetch_list()
  }
}

test "whatever staff change, a slip's rivals are those that the model says" (
  drawn: World,
  more: [Holding; 16],
  events: [((SeriesNumber, Small, Small), Change); 5],
  returned: u8,
) {
  world = drawn.filled(more)
  var app = App.new(world.catalog(), today_at(8, 0)), model = Model { world }
  var steps = List<Step>()
  for ((series, file, item), change) in events {
    steps.append([:other_orders(series, :items(file, 8, item)), :change(change)])
  }

  steps.push(:other_gives_back(returned))
  for step in steps {
    take_step(edit app, edit model, step)
    slips = app.others.arrivals
    for index, trip in model.others {
      expect holds.find_rival(app.catalog, today, slips[index], slips[index + 1..])
        == model.others[index + 1..].find_where(other => model.world.stops_undoing(other, trip))
      expect holds.find_rival(app.catalog, today, slips[index], slips[..index])
        == model.others[..index].find_where(other => model.world.stops_undoing(other, trip))
    }
  }
}
