// The order form's state, and what a reader can do to it. This module knows nothing of the screen.
import ./catalog { Catalog }
import ./expand { Entry }
import ./reference { Request }

// The state is copied for every key, so whatever can be large is Frozen.
pub type App {
  pub readonly catalog: Frozen<Catalog>,
  pub readonly requests: List<Request> = [],
  // What each request expands to.
  pub readonly entries: Frozen<List<List<Entry>>> = Frozen.of([]),
}

pub fn App.new(take archive: Catalog) -> App { App { catalog: Frozen.of(archive) } }

// Adds the requests that aren't on the form already.
pub fn App.add(edit self, requests: [Request]) {
  for request in requests { @requests.push_unique(request) }
  @update()
}

pub fn App.remove(edit self, index: Size) {
  require index < @requests.size

  @requests.remove(index)
  @update()
}

fn App.update(edit self) {
  @entries = Frozen.of(@requests.map(request => expand.entries(@catalog, request)))
}
