// The order form's state, and what a reader can do to it. This module knows nothing of the screen.
import time { Date, TimeOfDay }
import zone { LocalTime }
import ./arrival { Arrival }
import ./catalog { Catalog }
import ./expand { Entry }
import ./orders { History, Order }
import ./paper { Paper }
import ./plan { Line, Plan }
import ./reference { Request }
import ./schedule
import ./slips
import ./timetable
import ./visit { Visit }

// The state is copied for every key, so whatever can be large is Frozen.
pub type App {
  pub readonly catalog: Frozen<Catalog>,
  pub readonly now: LocalTime,
  // A reader can try the form before giving a ticket.
  pub readonly visit: Visit? = none,
  pub readonly history: Frozen<History> = Frozen.of(History {}),
  pub readonly requests: List<Request> = [],
  pub readonly plan: Frozen<Plan> = Frozen.of(Plan {}),
  pub readonly slips: Frozen<Paper> = Frozen.of(Paper {}),
  pub readonly timetable: Frozen<Paper> = Frozen.of(Paper {}),
  // Where each request's lines start in the plan, and then where the last one's end.
  line_starts: List<Size> = [0],
}

pub fn App.new(take archive: Catalog, now: LocalTime) -> App {
  App { catalog: Frozen.of(archive), now }
}

pub fn App.day(self) -> Date { @visit?.day else @now.date }

// Plans again, and returns true, if a round has closed.
pub fn App.set_time(edit self, now: LocalTime) -> Bool {
  before = (@day(), @open_rounds())
  @now = now
  has_changed = (@day(), @open_rounds()) != before
  if has_changed { @update() }
  has_changed
}

pub fn App.set_visit(edit self, take chosen: Visit, take history: History) {
  @visit = chosen
  @history = Frozen.of(history)
  @update()
}

// Adds the requests that aren't on the form already.
pub fn App.add(edit self, requests: [Request]) {
  for request in requests { @requests.push_unique(request) }
  @update()
}

pub fn App.remove(edit self, index: Size) {
  require index < @requests.size

  @requests.remove(index)
  @update()
}

pub fn App.toggle(edit self, request: Request) {
  if @requests.find(request) is some(index) { @remove(index) } else { @add([request]) }
}

// Swaps two requests, which changes whose boxes come first.
pub fn App.swap(edit self, first: Size, second: Size) {
  require first < @requests.size and second < @requests.size

  @requests.swap(first, second)
  @update()
}

// The part of the plan that answers one request.
pub fn App.lines_of(self, index: Size) -> [Line] {
  require index < @requests.size

  @plan.lines[@line_starts[index]..@line_starts[index + 1]]
}

// The order that the form amounts to, if it has a ticket and anything to fetch.
pub fn App.order(self) -> Order? {
  if @plan.deliveries.is_empty() { return none }

  Order {
    visit: try @visit,
    number: @history.last_number + 1,
    arrivals: @plan.deliveries.map(trip => Arrival.new(trip)),
    slips: @slips.value,
    timetable: @timetable.value,
  }
}

fn App.open_rounds(self) -> List<TimeOfDay> { schedule.open_rounds(@catalog.rounds, @day(), @now) }

fn App.update(edit self) {
  var entries = List<Entry>()
  @line_starts = [0]
  for request in @requests {
    entries.append(expand.entries(@catalog, request))
    @line_starts.push(entries.size)
  }

  @plan = Frozen.of(plan.make(@catalog, entries, @day(), @open_rounds(), @history.arrivals))
  if @visit is some(chosen) {
    @slips = Frozen.of(slips.write(chosen, @plan.deliveries))
    @timetable = Frozen.of(timetable.write(chosen, @plan, @history.arrivals))
  }
}
