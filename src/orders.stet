// Placed orders. Each is a folder, such as orders/2027-01-06/R1/2 for that reader's second of the
// day.
import error
import file_details
import file_trees
import io
import json { Json }
import system
import time { Date }
import ./arrival { Arrival }
import ./catalog { Catalog }
import ./day_lock
import ./holds { Holds }
import ./paper { Paper }
import ./plan { Plan }
import ./setup { Setup }
import ./visit { Ticket, Visit }

// What a later order for the same visit has to know of this one.
data Record { arrivals: List<Arrival> }
Record is Json { is_saved = true }

// Where one order is saved. `name` is its number as the folder spells it.
pub data OrderFolder { path: Path, name: Text, number: Int }

// All that has been ordered for one visit.
pub data History { last_number: Int = 0, arrivals: List<Arrival> = [] }

// Other readers' slips for the same day. It has no tickets, so the form can't give one away.
// It's complete if every order for the day could be read.
pub data Others { arrivals: List<Arrival> = [], is_complete: Bool = true }

// The order was planned from `catalog`, around the history that it `follows`.
pub data Order {
  visit: Visit,
  catalog: Frozen<Catalog>,
  plan: Frozen<Plan>,
  follows: History,
  arrivals: List<Arrival>,
  slips: Paper,
  timetable: Paper,
}

pub fn Order.number(self) -> Int { @follows.last_number + 1 }

fn Order.stands_with(self, others: Others) -> Bool {
  claim if result {
    @plan.takes_nothing_from(@catalog, @visit.day, others.arrivals)
  }

  held = Holds.new(@catalog, @visit.day, others.arrivals)
  if not @plan.stands_with(@visit.day, held) { return false }

  proof plan.respects_slips(@plan, @catalog, @visit.day, held, others.arrivals)
  true
}

// One slip of a saved order.
pub data Slip { visit: Visit, order_number: Int, arrival: Arrival }

pub data Unreadable { reason: Text }

// Only after `failed` may the order have been saved all the same.
pub type NotPlaced =
  | catalog_changed(Catalog)
  | catalog_unusable(reason: Text)
  | out_of_date
  | holds_unknown
  | holds_changed
  | too_late
  | unavailable(reason: Text)
  | failed(reason: Text)

// Fails unless the orders folder is there, or is the trial's, which may not have been made yet.
pub fn check_folder(setup: Setup) {
  :real(office) = setup else return
  found = io.stat(office.orders_folder) catch e { fail Unreadable { reason: "{e}" } }
  if found?.kind == some(:folder) { return }
  fail Unreadable {
    reason: "{io.error(office.orders_folder, if found is none { :missing } else { :not_folder })}",
  }
}

pub fn folder_for_day(orders_folder: Path, day: Date) -> Path { "{orders_folder}/{day}" }

pub fn folder_for(orders_folder: Path, chosen: Visit) -> Path {
  "{folder_for_day(orders_folder, chosen.day)}/{chosen.ticket}"
}

// Other names in a visit's folder are unfinished saves, or notes that staff have left.
pub fn list_orders(folder: Path) -> List<OrderFolder> {
  io.list_names(folder).filter_map(name => {
    OrderFolder { path: "{folder}/{name}", name, number: try name.to_int() }
  })
}

fn OrderFolder.record_file(self) -> Path { "{@path}/order.json" }

pub fn OrderFolder.read_slips(self) -> List<Arrival> {
  saved = io.read(@record_file()) catch e { fail Unreadable { reason: "{e}" } }
  record = json.decode<Record>(saved) catch e { fail Unreadable { reason: "order {@name}: {e}" } }
  record.arrivals
}

// Replaces the order's record, and leaves its papers as they were printed.
pub fn OrderFolder.save_slips(self, arrivals: [Arrival]) {
  io.save(@record_file(), json.encode(Record { arrivals: copy arrivals }))
}

// The order's folder appears whole or not at all, and never replaces another.
pub fn save_new(folder: Path, arrivals: [Arrival], slips: Paper, timetable: Paper) {
  options = system.TreeOptions { max_total_bytes: Size.largest(), mode: 0o666 }
  file_trees.save_tree_with(folder, options, (edit tree) => {
    tree.add_file("order.json", add => add(json.encode(Record { arrivals: copy arrivals })))
    tree.add_file("slips.txt", add => add(slips.text()))
    tree.add_file("timetable.txt", add => add(timetable.text()))
  })
}

// A damaged order is an error, since leaving it out could fetch its boxes again.
pub fn load(setup: Setup, chosen: Visit) -> History {
  claim if succeeds { io.read never failed and json.decode never failed }

  placed = list_orders(folder_for(setup.orders_folder(), chosen)) catch e {
    if e.reason is not :missing { fail Unreadable { reason: "{e}" } }

    // The visit has no orders, unless it's the whole orders folder that has gone.
    check_folder(setup)
    return History {}
  }

  var history = History {}
  for order in placed {
    history.arrivals.append(order.read_slips())
    history.last_number = max(history.last_number, order.number)
  }

  history
}

// Nothing is placed while any order for the day can't be read, even the reader's own. So this reads
// them all and then drops the reader's slips, where `survey_day`'s `except` would skip them unread.
pub fn load_others(setup: Setup, chosen: Visit) -> Others {
  claim if result.is_complete { io.read never failed and json.decode never failed }

  found = survey_day(setup, chosen.day)
  Others {
    arrivals: found.slips.filter(slip => slip.visit != chosen).map(slip => copy slip.arrival),
    is_complete: found.problems.is_empty(),
  }
}

// Every slip that could be read, and a message for each order or folder that couldn't.
pub data Survey { slips: List<Slip> = [], problems: List<Text> = [] }

// Reads the orders of all visits from this day on. One that's damaged hides no other.
pub fn survey(orders_folder: Path, first_day: Date) -> Survey {
  var found = Survey {}
  names = io.list_names(orders_folder) catch e {
    found.add_unlisted(e)
    return found
  }

  for day_name in names {
    day = Date.parse(day_name) else continue
    if day >= first_day { found.add_day(orders_folder, day) }
  }

  found
}

// The orders of the reader who is `except` aren't read, so they can't be among the problems.
pub fn survey_day(setup: Setup, day: Date, except: Ticket? = none) -> Survey {
  var found = Survey {}
  {
    // The day has no orders if it has no folder, unless it's the whole orders folder that has gone.
    if io.exists(folder_for_day(setup.orders_folder(), day)) {
      found.add_day(setup.orders_folder(), day, except)
    } else {
      check_folder(setup)
    }
  } catch e {
    found.problems.push(match e {
      io.Error(cause) => "can't read the orders in {cause}"
      Unreadable(cause) => "can't read the orders in {cause.reason}"
    })
  }

  found
}

fn Survey.add_day(edit self, orders_folder: Path, day: Date, except: Ticket? = none) {
  names = io.list_names(folder_for_day(orders_folder, day)) catch e { return @add_unlisted(e) }
  for name in names {
    ticket = Ticket.of(name) else continue
    if some(ticket) != except { @add_visit(orders_folder, Visit { ticket, day }) }
  }
}

fn Survey.add_visit(edit self, orders_folder: Path, chosen: Visit) {
  placed = list_orders(folder_for(orders_folder, chosen)) catch e { return @add_unlisted(e) }
  for order in placed {
    arrivals = order.read_slips() catch e {
      @problems.push(
        "can't read {chosen.day} reader {chosen.ticket} order {order.name}: {e.reason}"
      )
      continue
    }

    for arrival in arrivals {
      @slips.push(Slip { visit: chosen, order_number: order.number, arrival })
    }
  }
}

fn Survey.add_unlisted(edit self, failure: io.Error) {
  // A file that staff have left, such as README, may have a name that could be a ticket.
  if failure.reason is not :not_folder { @problems.push("can't read the orders in {failure}") }
}

// Of two terminals that planned around the same history, only one can place its order. This may
// have to wait, so it asks `is_in_time` just before it saves. Returns the order's folder.
pub fn place(setup: Setup, order: Order, is_in_time: fn() -> Bool) -> Path {
  // It's saved only if the visit's orders are still those that it was planned around.
  claim before file_trees.save_tree_with(_, _, _) {
    last load(setup, order.visit) returned found and found == order.follows
  }

  // The catalog is still the one that it was planned from, however long it waited for its turn.
  claim before file_trees.save_tree_with(_, _, _) {
    last Setup.load_catalog(setup) returned current and current == order.catalog.value
  }

  // Every order for the day was read, and what other readers hold leaves the plan as it was.
  claim before file_trees.save_tree_with(_, _, _) {
    last load_others(setup, order.visit) returned others
      and others.is_complete
      and order.stands_with(others)
  }

  claim before Setup.load_catalog(_) { io.lock returned _ }
  claim before load_others(_, _) { io.lock returned _ }

  // That call would also make the orders folder, if it had gone.
  claim if setup is not :trial { io.make_folders never called }

  // Terminals take turns, so that no other order is saved between this look and this save.
  _lock = wait_for_turn(setup, order.visit) catch e {
    fail NotPlaced.unavailable("It couldn't be saved: {e}")
  }

  history = load(setup, order.visit) catch e {
    fail NotPlaced.unavailable("Your orders can't be read: {e.reason}")
  }

  current = setup.load_catalog() catch e { fail NotPlaced.catalog_unusable(e.reason) }
  if current != order.catalog.value { fail NotPlaced.catalog_changed(current) }
  if history != order.follows { fail NotPlaced.out_of_date }

  others = load_others(setup, order.visit)
  if not others.is_complete { fail NotPlaced.holds_unknown }
  if not order.stands_with(others) { fail NotPlaced.holds_changed }
  if not is_in_time() { fail NotPlaced.too_late }

  folder: Path = "{folder_for(setup.orders_folder(), order.visit)}/{order.number()}"
  save_new(folder, order.arrivals, order.slips, order.timetable) catch e {
    if e is error.Error { code: "exists", .. } { fail NotPlaced.out_of_date }
    fail NotPlaced.failed("{e}")
  }

  folder
}

// Returns whether an order whose save failed is known to have gone through all the same.
pub fn is_saved(setup: Setup, order: Order) -> Bool {
  history = load(setup, order.visit) catch _ { return false }
  order.arrivals.all(each => history.arrivals.has(each))
}

// Makes the visit's folder, and locks the whole day's, since its readers compete for boxes.
fn wait_for_turn(setup: Setup, chosen: Visit) -> io.Lock {
  // A run that crashed may have left any of these names unsynced, so each is synced even if it's
  // there.
  folder = setup.orders_folder()
  if setup is :trial { io.make_folders(folder) } else { io.sync_parent(folder) }

  levels: List<Path> = [folder_for_day(folder, chosen.day), folder_for(folder, chosen)]
  for level in levels {
    file_details.make_folder(level, 0o777) catch io.Error { reason: :exists, .. } {
      io.sync_parent(level)
    }
  }

  day_lock.acquire(folder, chosen.day)
}
