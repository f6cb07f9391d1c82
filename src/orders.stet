// How saved orders are laid out, and how they're read. Each is a folder, such as
// orders/2027-01-06/R1/2 for that reader's second of the day.
import file_trees
import io
import json { Json }
import system
import time { Date }
import ./arrival { Arrival }
import ./natural
import ./paper { Paper }
import ./setup { Setup }
import ./visit { Ticket, Visit }

// What a later order for the same visit has to know of this one.
data Record { arrivals: List<Arrival> }
Record is Json { is_saved = true }

// Where one order is saved. `name` is its number as the folder spells it.
pub data OrderFolder { path: Path, name: Text, number: Int }

// All that has been ordered for one visit.
pub data History { last_number: Int = 0, arrivals: List<Arrival> = [] }

// Other readers' slips for the same day. It has no tickets, so the form can't give one away.
// It's complete if every order for the day could be read.
pub data Others { arrivals: List<Arrival> = [], is_complete: Bool = true }

// One slip of a saved order.
pub data Slip { visit: Visit, order_number: Int, arrival: Arrival }

// Staff's lists go by ticket and then by order. R09 and R9 are two readers, so the ticket's own
// text keeps them apart.
pub type ReaderKey = (List<natural.Part>, Text, Int)

pub fn Slip.reader_key(self) -> ReaderKey {
  (natural.key(@visit.ticket), @visit.ticket, @order_number)
}

pub data Unreadable { reason: Text }

// Fails unless the orders folder is there, or is the trial's, which may not have been made yet.
pub fn check_folder(setup: Setup) {
  :real(office) = setup else return
  found = io.stat(office.orders_folder) catch e { fail Unreadable { reason: "{e}" } }
  if found?.kind == some(:folder) { return }
  fail Unreadable {
    reason: "{io.error(office.orders_folder, if found is none { :missing } else { :not_folder })}",
  }
}

pub fn folder_for_day(orders_folder: Path, day: Date) -> Path { "{orders_folder}/{day}" }

pub fn folder_for(orders_folder: Path, chosen: Visit) -> Path {
  "{folder_for_day(orders_folder, chosen.day)}/{chosen.ticket}"
}

// Other names in a visit's folder are unfinished saves, or notes that staff have left.
pub fn list_orders(folder: Path) -> List<OrderFolder> {
  io.list_names(folder).filter_map(name => {
    OrderFolder { path: "{folder}/{name}", name, number: try name.to_int() }
  })
}

fn OrderFolder.record_file(self) -> Path { "{@path}/order.json" }

pub fn OrderFolder.read_slips(self) -> List<Arrival> {
  saved = io.read(@record_file()) catch e { fail Unreadable { reason: "{e}" } }
  record = json.decode<Record>(saved) catch e { fail Unreadable { reason: "order {@name}: {e}" } }
  record.arrivals
}

// Replaces the order's record, and leaves its papers as they were printed.
pub fn OrderFolder.save_slips(self, arrivals: [Arrival]) {
  io.save(@record_file(), json.encode(Record { arrivals: copy arrivals }))
}

// The order's folder appears whole or not at all, and never replaces another.
pub fn save_new(folder: Path, arrivals: [Arrival], slips: Paper, timetable: Paper) {
  options = system.TreeOptions { max_total_bytes: Size.largest(), mode: 0o666 }
  file_trees.save_tree_with(folder, options, (edit tree) => {
    tree.add_file("order.json", add => add(json.encode(Record { arrivals: copy arrivals })))
    tree.add_file("slips.txt", add => add(slips.text()))
    tree.add_file("timetable.txt", add => add(timetable.text()))
  })
}

// A damaged order is an error, since leaving it out could fetch its boxes again.
pub fn load(setup: Setup, chosen: Visit) -> History {
  claim if succeeds { io.read never failed and json.decode never failed }

  placed = list_orders(folder_for(setup.orders_folder(), chosen)) catch e {
    if e.reason is not :missing { fail Unreadable { reason: "{e}" } }

    // The visit has no orders, unless it's the whole orders folder that has gone.
    check_folder(setup)
    return History {}
  }

  var history = History {}
  for order in placed {
    history.arrivals.append(order.read_slips())
    history.last_number = max(history.last_number, order.number)
  }

  history
}

// Nothing is placed while any order for the day can't be read, even the reader's own. So this reads
// them all and then drops the reader's slips, where `survey_day`'s `except` would skip them unread.
pub fn load_others(setup: Setup, chosen: Visit) -> Others {
  claim if result.is_complete { io.read never failed and json.decode never failed }

  found = survey_day(setup, chosen.day)
  Others {
    arrivals: found.slips.filter(slip => slip.visit != chosen).map(slip => copy slip.arrival),
    is_complete: found.problems.is_empty(),
  }
}

// Every slip that could be read, and a message for each order or folder that couldn't.
pub data Survey { slips: List<Slip> = [], problems: List<Text> = [] }

// Reads the orders of all visits from this day on. One that's damaged hides no other.
pub fn survey(orders_folder: Path, first_day: Date) -> Survey {
  var found = Survey {}
  names = io.list_names(orders_folder) catch e {
    found.add_unlisted(e)
    return found
  }

  for day_name in names {
    day = Date.parse(day_name) else continue
    if day >= first_day { found.add_day(orders_folder, day) }
  }

  found
}

// The orders of the reader who is `except` aren't read, so they can't be among the problems.
pub fn survey_day(setup: Setup, day: Date, except: Ticket? = none) -> Survey {
  var found = Survey {}
  {
    // The day has no orders if it has no folder, unless it's the whole orders folder that has gone.
    if io.exists(folder_for_day(setup.orders_folder(), day)) {
      found.add_day(setup.orders_folder(), day, except)
    } else {
      check_folder(setup)
    }
  } catch e {
    found.problems.push(match e {
      io.Error(cause) => "can't read the orders in {cause}"
      Unreadable(cause) => "can't read the orders in {cause.reason}"
    })
  }

  found
}

fn Survey.add_day(edit self, orders_folder: Path, day: Date, except: Ticket? = none) {
  names = io.list_names(folder_for_day(orders_folder, day)) catch e { return @add_unlisted(e) }
  for name in names {
    ticket = Ticket.of(name) else continue
    if some(ticket) != except { @add_visit(orders_folder, Visit { ticket, day }) }
  }
}

fn Survey.add_visit(edit self, orders_folder: Path, chosen: Visit) {
  placed = list_orders(folder_for(orders_folder, chosen)) catch e { return @add_unlisted(e) }
  for order in placed {
    arrivals = order.read_slips() catch e {
      @problems.push(
        "can't read {chosen.day} reader {chosen.ticket} order {order.name}: {e.reason}"
      )
      continue
    }

    for arrival in arrivals {
      @slips.push(Slip { visit: chosen, order_number: order.number, arrival })
    }
  }
}

fn Survey.add_unlisted(edit self, failure: io.Error) {
  // A file that staff have left, such as README, may have a name that could be a ticket.
  if failure.reason is not :not_folder { @problems.push("can't read the orders in {failure}") }
}
