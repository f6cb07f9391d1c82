// Saves a confirmed order, if all that it was planned from is still true.
import error
import file_details
import file_trees
import io
import ./arrival { Arrival }
import ./catalog { Catalog }
import ./day_lock
import ./holds { Holds }
import ./orders { History, Others }
import ./paper { Paper }
import ./plan { Plan }
import ./setup { Setup }
import ./visit { Visit }

// The order was planned from `catalog`, around the history that it `follows`.
pub data Order {
  visit: Visit,
  catalog: Frozen<Catalog>,
  plan: Frozen<Plan>,
  follows: History,
  arrivals: List<Arrival>,
  slips: Paper,
  timetable: Paper,
}

pub fn Order.number(self) -> Int { @follows.last_number + 1 }

fn Order.stands_with(self, others: Others) -> Bool {
  claim if result {
    @plan.takes_nothing_from(@catalog, @visit.day, others.arrivals)
  }

  held = Holds.new(@catalog, @visit.day, others.arrivals)
  if not @plan.stands_with(@visit.day, held) { return false }

  proof plan.respects_slips(@plan, @catalog, @visit.day, held, others.arrivals)
  true
}

// Only after `failed` may the order have been saved all the same.
pub type NotPlaced =
  | catalog_changed(Catalog)
  | catalog_unusable(reason: Text)
  | out_of_date
  | holds_unknown
  | holds_changed
  | too_late
  | unavailable(reason: Text)
  | failed(reason: Text)

// Of two terminals that planned around the same history, only one can place its order. This may
// have to wait, so it asks `is_in_time` just before it saves. Returns the order's folder.
pub fn place(setup: Setup, order: Order, is_in_time: fn() -> Bool) -> Path {
  // It's saved only if the visit's orders are still those that it was planned around.
  claim before file_trees.save_tree_with(_, _, _) {
    last orders.load(setup, order.visit) returned found and found == order.follows
  }

  // The catalog is still the one that it was planned from, however long it waited for the lock.
  claim before file_trees.save_tree_with(_, _, _) {
    last Setup.load_catalog(setup) returned current and current == order.catalog.value
  }

  // Every order for the day was read, and what other readers hold leaves the plan as it was.
  claim before file_trees.save_tree_with(_, _, _) {
    last orders.load_others(setup, order.visit) returned others
      and others.is_complete
      and order.stands_with(others)
  }

  claim before Setup.load_catalog(_) { io.lock returned _ }
  claim before orders.load_others(_, _) { io.lock returned _ }

  // That call would also make the orders folder, if it had gone.
  claim if setup is not :trial { io.make_folders never called }

  // While this has the lock, no other order is saved between this look and this save.
  _lock = make_folders_and_lock(setup, order.visit) catch e {
    fail NotPlaced.unavailable("It couldn't be saved: {e}")
  }

  history = orders.load(setup, order.visit) catch e {
    fail NotPlaced.unavailable("Your orders can't be read: {e.reason}")
  }

  current = setup.load_catalog() catch e { fail NotPlaced.catalog_unusable(e.reason) }
  if current != order.catalog.value { fail NotPlaced.catalog_changed(current) }
  if history != order.follows { fail NotPlaced.out_of_date }

  others = orders.load_others(setup, order.visit)
  if not others.is_complete { fail NotPlaced.holds_unknown }
  if not order.stands_with(others) { fail NotPlaced.holds_changed }
  if not is_in_time() { fail NotPlaced.too_late }

  folder: Path = "{orders.folder_for(setup.orders_folder(), order.visit)}/{order.number()}"
  orders.save_new(folder, order.arrivals, order.slips, order.timetable) catch e {
    if e is error.Error { code: "exists", .. } { fail NotPlaced.out_of_date }
    fail NotPlaced.failed("{e}")
  }

  folder
}

// Returns whether an order whose save failed is known to have gone through all the same.
pub fn is_saved(setup: Setup, order: Order) -> Bool {
  history = orders.load(setup, order.visit) catch _ { return false }
  order.arrivals.all(each => history.arrivals.has(each))
}

// Makes the visit's folder, and locks the whole day's.
fn make_folders_and_lock(setup: Setup, chosen: Visit) -> io.Lock {
  // A run that crashed may have left any of these names unsynced, so each is synced even if it's
  // there.
  folder = setup.orders_folder()
  if setup is :trial { io.make_folders(folder) } else { io.sync_parent(folder) }

  levels: List<Path> = [
    orders.folder_for_day(folder, chosen.day),
    orders.folder_for(folder, chosen),
  ]
  for level in levels {
    file_details.make_folder(level, 0o777) catch io.Error { reason: :exists, .. } {
      io.sync_parent(level)
    }
  }

  day_lock.acquire(folder, chosen.day)
}
