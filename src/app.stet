// The order form's state, and what a reader can do to it. This module knows nothing of the screen.
import time { Date, TimeOfDay }
import zone { LocalTime }
import ./arrival { Arrival }
import ./catalog { Catalog }
import ./expand { Entry }
import ./holds { Holds }
import ./orders { History, Others }
import ./paper { Paper }
import ./placing { Order }
import ./plan { Line, Plan }
import ./reference { Request }
import ./schedule
import ./slips
import ./standing { Standing }
import ./timetable
import ./visit { Visit }

// The state is copied for every key, so whatever can be large is Frozen.
pub type App {
  pub readonly catalog: Frozen<Catalog>,
  pub readonly now: LocalTime,
  // A reader can try the form before giving a ticket.
  pub readonly visit: Visit?,
  pub readonly history: Frozen<History>,
  pub readonly others: Frozen<Others>,
  // These are kept so that an edit doesn't go through the whole day's slips again.
  holds: Frozen<Holds>,
  pub readonly requests: List<Request>,
  pub readonly plan: Frozen<Plan>,
  pub readonly slips: Frozen<Paper>,
  pub readonly timetable: Frozen<Paper>,
  // Where each request's lines start in the plan, and then where the last one's end.
  line_starts: List<Size>,
}
  // The plan answers the requests that are on the form now, one after another, and nothing else.
  claim is_expansion(@catalog, @requests, entries_of(@plan), @line_starts)
  claim every entry in entries_of(@plan) { expand.is_true_to(@catalog, entry) }

  // It's never out of date, whatever has happened to the form, the clock or the day's orders.
  claim @holds.are_those_of(@catalog, day_of(@visit, @now), @others.arrivals)
  claim @plan.value == plan.make(
    @catalog,
    entries_of(@plan),
    day_of(@visit, @now),
    schedule.open_rounds(@catalog.rounds, day_of(@visit, @now), @now),
    standings(@catalog, day_of(@visit, @now), @history),
    @holds,
  )

  // It promises nothing new that another reader holds.
  claim @plan.takes_nothing_from(@catalog, day_of(@visit, @now), @others.arrivals)

  claim if @visit is some(chosen) {
    @slips.value == slips.write(chosen, @plan.deliveries)
      and @timetable.value
        == timetable.write(chosen, @plan, standings(@catalog, chosen.day, @history))
  }

spec fn entries_of(planned: Plan) -> List<Entry> { planned.lines.map(line => line.entry) }

spec fn is_expansion(
  archive: Catalog,
  requests: [Request],
  entries: [Entry],
  starts: [Size],
) -> Bool {
  starts.size == requests.size + 1
    and starts[0] == 0
    and starts[requests.size] == entries.size
    and every index, request in requests {
      (start, end) = (starts[index], starts[index + 1])
      start <= end <= entries.size and entries[start..end] == expand.entries(archive, request)
    }
}

pub fn App.new(take archive: Catalog, now: LocalTime) -> App {
  App.planned(Frozen.of(archive), now, none, Frozen.of(History {}), Frozen.of(Others {}), [])
}

fn App.planned(
  take archive: Frozen<Catalog>,
  now: LocalTime,
  take chosen: Visit?,
  take history: Frozen<History>,
  take others: Frozen<Others>,
  take requests: List<Request>,
) -> App {
  holds = Frozen.of(Holds.new(archive, day_of(chosen, now), others.arrivals))
  App.planned_around(holds, archive, now, chosen, history, others, requests)
}

fn App.planned_around(
  take holds: Frozen<Holds>,
  take archive: Frozen<Catalog>,
  now: LocalTime,
  take chosen: Visit?,
  take history: Frozen<History>,
  take others: Frozen<Others>,
  take requests: List<Request>,
) -> App {
  proved require holds.are_those_of(archive, day_of(chosen, now), others.arrivals)

  (entries, line_starts) = expand_all(archive, requests)
  day = day_of(chosen, now)
  earlier = standings(archive, day, history)
  rounds = schedule.open_rounds(archive.rounds, day, now)
  planned = plan.make(archive, entries, day, rounds, earlier, holds)
  prove entries_of(planned) == entries
  proof plan.respects_slips(planned, archive, day, holds, others.arrivals)

  var porters_slips = Paper {}, readers_timetable = Paper {}
  if chosen is some(for_visit) {
    porters_slips = slips.write(for_visit, planned.deliveries)
    readers_timetable = timetable.write(for_visit, planned, earlier)
  }

  App {
    catalog: archive,
    now,
    visit: chosen,
    history,
    others,
    holds,
    requests,
    plan: Frozen.of(planned),
    slips: Frozen.of(porters_slips),
    timetable: Frozen.of(readers_timetable),
    line_starts,
  }
}

fn expand_all(archive: Catalog, requests: [Request]) -> (List<Entry>, List<Size>) {
  claim is_expansion(archive, requests, result.0, result.1)
  claim every entry in result.0 { expand.is_true_to(archive, entry) }

  var entries = List<Entry>(), starts: List<Size> = [0]
  for request in requests {
    entries.append(expand.entries(archive, request))
    starts.push(entries.size)
  }

  (entries, starts)
}

fn standings(archive: Catalog, day: Date, history: History) -> List<Standing> {
  claim every each in result { each.is_safe(archive, day) }

  // Every box that has been ordered still counts, towards the limit and against a second slip.
  claim result.size == history.arrivals.size
  claim every index, each in result { each.booking == history.arrivals[index].booking_in(archive) }

  history.arrivals.map(each => Standing.new(archive, day, each))
}

fn day_of(chosen: Visit?, now: LocalTime) -> Date {
  // Closure dates are judged on the day of the visit, and not on the day of the order.
  claim if chosen is some(for_visit) { result == for_visit.day }

  chosen?.day else now.date
}

pub fn App.day(self) -> Date { day_of(@visit, @now) }

// Returns whether the plan would be the same at this time.
pub fn App.is_current_at(self, now: LocalTime) -> Bool {
  day = day_of(@visit, now)
  day == @day() and schedule.open_rounds(@catalog.rounds, day, now) == @open_rounds()
}

// Plans again, and returns true, if a round has closed.
pub fn App.set_time(edit self, now: LocalTime) -> Bool {
  claim @now == now

  has_changed = not @is_current_at(now)
  if has_changed {
    self = App.planned(@catalog, now, @visit, @history, @others, @requests)
  } else {
    @now = now
  }

  has_changed
}

pub fn App.set_catalog(edit self, take archive: Catalog) {
  claim @catalog.value == old archive and @visit == old @visit and @requests == old @requests

  self = App.planned(Frozen.of(archive), @now, @visit, @history, @others, @requests)
}

pub fn App.set_visit(
  edit self,
  take chosen: Visit,
  take history: History,
  take others: Others = Others {},
) {
  claim @visit == some(old chosen) and @history.value == old history and @requests == old @requests
  claim @others.value == old others

  self = App.planned(@catalog, @now, chosen, Frozen.of(history), Frozen.of(others), @requests)
}

// Adds the requests that aren't on the form already.
pub fn App.add(edit self, added: [Request]) {
  claim (old @requests).is_prefix_of(@requests)
  claim every request in added { @requests.has(request) }
  claim every request in @requests { (old @requests).has(request) or added.has(request) }

  var requests = copy @requests
  for request in added { requests.push_unique(request) }
  @set_requests(requests)
}

pub fn App.remove(edit self, index: Size) {
  require index < @requests.size

  claim @requests == (old @requests).without(index)

  var requests = copy @requests
  requests.remove(index)
  @set_requests(requests)
}

pub fn App.toggle(edit self, request: Request) {
  if @requests.find(request) is some(index) { @remove(index) } else { @add([request]) }
}

// Swaps two requests, which changes whose boxes come first.
pub fn App.swap(edit self, first: Size, second: Size) {
  require first < @requests.size and second < @requests.size

  var requests = copy @requests
  requests.swap(first, second)
  @set_requests(requests)
}

fn App.set_requests(edit self, take requests: List<Request>) {
  self = App.planned_around(@holds, @catalog, @now, @visit, @history, @others, requests)
}

// The part of the plan that answers one request.
pub fn App.lines_of(self, index: Size) -> [Line] {
  require index < @requests.size

  @plan.lines[@line_starts[index]..@line_starts[index + 1]]
}

// The order that the form amounts to, if it has a ticket and anything to fetch.
pub fn App.order(self) -> Order? {
  claim (result is none) == (@visit is none or @plan.deliveries.size == 0)

  // What's saved for later orders to plan around is what the porters are told to fetch.
  claim if result is some(order) {
    some(order.visit) == @visit
      and order.catalog == @catalog
      and order.plan == @plan
      and order.follows == @history.value
      and order.slips == @slips.value
      and order.timetable == @timetable.value
      and order.arrivals == @plan.deliveries.map(trip => Arrival.new(trip))
  }

  if @plan.deliveries.is_empty() { return none }

  Order {
    visit: try @visit,
    catalog: @catalog,
    plan: @plan,
    follows: @history.value,
    arrivals: @plan.deliveries.map(trip => Arrival.new(trip)),
    slips: @slips.value,
    timetable: @timetable.value,
  }
}

fn App.open_rounds(self) -> List<TimeOfDay> { schedule.open_rounds(@catalog.rounds, @day(), @now) }
