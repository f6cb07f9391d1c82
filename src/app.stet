// The order form's state, and what a reader can do to it. This module knows nothing of the screen.
import time { Date }
import zone { LocalTime }
import ./catalog { Catalog }
import ./expand { Entry }
import ./reference { Request }
import ./visit { Visit }

// The state is copied for every key, so whatever can be large is Frozen.
pub type App {
  pub readonly catalog: Frozen<Catalog>,
  pub readonly now: LocalTime,
  // A reader can try the form before giving a ticket.
  pub readonly visit: Visit? = none,
  pub readonly requests: List<Request> = [],
  // What each request expands to.
  pub readonly entries: Frozen<List<List<Entry>>> = Frozen.of([]),
}

pub fn App.new(take archive: Catalog, now: LocalTime) -> App {
  App { catalog: Frozen.of(archive), now }
}

pub fn App.day(self) -> Date { @visit?.day else @now.date }

pub fn App.set_time(edit self, now: LocalTime) { @now = now }

pub fn App.set_visit(edit self, take chosen: Visit) {
  @visit = chosen
  @update()
}

// Adds the requests that aren't on the form already.
pub fn App.add(edit self, requests: [Request]) {
  for request in requests { @requests.push_unique(request) }
  @update()
}

pub fn App.remove(edit self, index: Size) {
  require index < @requests.size

  @requests.remove(index)
  @update()
}

fn App.update(edit self) {
  @entries = Frozen.of(@requests.map(request => expand.entries(@catalog, request)))
}
