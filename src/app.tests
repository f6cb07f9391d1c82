// Compares whole visits with a slow model that's written from the rules, in small random archives.
import ./catalog { File, Item, Listing, Round, Series }
import ./fixtures { at, today, today_at }
import ./reference { Scope, Span }

// These straddle 9 and 10, and are few, so that boxes are shared and requests overlap.
type Small = Int where 8 <= it <= 11
type BoxNumber = Int where 7 <= it <= 12
type PerRound = Int where 1 <= it <= 3

table Closure    | until: Date? {
  never_closed   | none
  opens_today    | today
  opens_tomorrow | Date { ..today, day: 7 }
}

data Holding { file: Small, item: Small, box: BoxNumber, is_fragile: Bool, copy_box: BoxNumber? }
data World { holdings: List<Holding>, closures: [Closure; 4], limit: PerRound }

type Step = series | files(Small, Small) | items(Small, Small, Small) | place | wait

// The higher a box's number, the earlier its shelf.
fn shelf_number(box: Int) -> Int { 19 - box }

fn World.find(self, file: Int, item: Int) -> Holding? {
  @holdings.first_where(holding => holding.file == file and holding.item == item)
}

fn World.is_closed(self, file: Small) -> Bool { @closures[file - 8] is :opens_tomorrow }

fn World.catalog(self) -> Catalog {
  var files = List<File>()
  for number in reverse 8..12 {
    items = @holdings.filter(holding => holding.file == number).map(holding => Item {
      number: holding.item,
      title: "An item",
      box: "Box {holding.box}",
      fragile: holding.is_fragile,
      copy_box: if holding.copy_box is some(box) { "Box {box}" } else { none },
    })

    if items.is_empty() { continue }
    files.push(File { number, title: "A file", closed_until: @closures[number - 8].until, items })
  }

  var shelves = Map<catalog.Label, catalog.Label>()
  for box in 7..=12 { shelves["Box {box}"] = "S-{shelf_number(box)}" }

  Catalog.new(Listing {
    archive: "Model",
    boxes_per_round: @limit,
    rounds: [9, 10].map(hour => Round { order_by: at(hour, 0), arrives: at(hour, 30) }),
    shelves,
    series: [Series { code: "A", title: "A series", files }],
  })
}

// A box on a slip, with the file and number of each item that's wanted from it.
data Trip { hour: Int, box: Int, is_whole: Bool, items: List<(Int, Int)> }

data Model { world: World, hour: Int = 8, wanted: List<Holding> = [], placed: List<Trip> = [] }

fn Model.ask(edit self, files: (Int, Int), items: (Int, Int)) {
  for file in files.0..=files.1 {
    for item in items.0..=items.1 {
      if @world.find(file, item) is some(holding) { @wanted.push(holding) }
    }
  }
}

// Returns the new trips, and for each wanted item the hour at which it comes, if it does.
fn Model.plan(self) -> (List<Trip>, List<Int?>) {
  var trips = List<Trip>(), hours = List<Int?>()
  for holding in @wanted { hours.push(@fetch(holding, edit trips)) }
  for edit trip in trips { trip.items.sort() }
  (trips.sorted_by(trip => (trip.hour, shelf_number(trip.box))), hours)
}

fn Model.fetch(self, holding: Holding, edit trips: List<Trip>) -> Int? {
  if @world.is_closed(holding.file) { return none }

  box: Int = if holding.is_fragile { try holding.copy_box } else { holding.box }
  item: (Int, Int) = (holding.file, holding.item)
  if @placed.first_where(trip => trip.box == box) is some(trip) {
    return if trip.is_whole or trip.items.has(item) { trip.hour } else { none }
  }

  if not trips.any(trip => trip.box == box) {
    hour = try [9, 10].first_where(hour => {
      @hour < hour and (@placed + trips).count(trip => trip.hour == hour) < @world.limit
    })

    is_whole = not @world.holdings.any(other => {
      is_inside = other.box == box or (other.copy_box is some(copy_box) and copy_box == box)
      (is_inside and @world.is_closed(other.file)) or (other.box == box and other.is_fragile)
    })

    trips.push(Trip { hour, box, is_whole, items: [] })
  }

  edit trip = trips.first_where(trip => trip.box == box) else panic("it has been added")
  trip.items.push_unique(item)
  trip.hour
}

fn App.as_model_plan(self) -> (List<Trip>, List<Int?>) {
  trips = @plan.deliveries.map(trip => Trip {
    hour: trip.arrives.hour,
    box: trip.box.trim_prefix("Box ").to_int() else panic("boxes are numbered"),
    is_whole: trip.is_whole,
    items: trip.pulls.map(pull => (Int(pull.document.file), Int(pull.document.item.number))),
  })

  hours: List<Int?> = @plan.lines
    .filter(line => line.entry is :listed(_))
    .map(line => match line.outcome {
      :assigned(_, arrives) | :ordered_earlier(_, arrives) => some(Int(arrives.hour))
      :refused(_) => none
    })

  (trips, hours)
}

fn ask(edit app: App, edit model: Model, scope: Scope) {
  request = Request { series: "A", scope }
  if app.requests.has(request) { return }

  app.add([request])
  match scope {
    :everything => model.ask((8, 11), (8, 11))
    :files(span) => model.ask((span.first, span.last), (8, 11))
    :items(file, span) => model.ask((file, file), (span.first, span.last))
  }
}

test "a visit goes as the model says" (drawn: World, first: Holding, steps: List<Step>) {
  var world = copy drawn
  world.holdings.push(first)
  world.holdings.sort_by(holding => (holding.file, -holding.item))
  world.holdings.dedup_by(holding => (holding.file, holding.item))

  reader = Visit { ticket: "R1", day: today }
  var app = App.new(world.catalog(), today_at(8, 0)), model = Model { world }
  app.set_visit(reader, History {})

  for step in steps.first_items(15) {
    match step {
      :series => ask(edit app, edit model, :everything)
      :files(a, b) => ask(edit app, edit model, :files(Span { first: min(a, b), last: max(a, b) }))
      :items(file, a, b) =>
        ask(edit app, edit model, :items(file, Span { first: min(a, b), last: max(a, b) }))
      :wait => {
        model.hour += 1
        _ = app.set_time(today_at(model.hour, 0))
      }
      :place => if app.order() is some(order) {
        model.placed.append(model.plan().0)
        app.set_visit(reader, History {
          last_number: order.number,
          arrivals: app.history.arrivals + order.arrivals,
        })
      }
    }

    expect app.as_model_plan() == model.plan()
    for index, _ in app.requests { expect not app.lines_of(index).is_empty() }
  }

  boxes = app.history.arrivals.map(each => copy each.booking.box)
  expect Set.of(boxes).size == boxes.size
}
