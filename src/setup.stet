// Where a run finds its catalog and keeps its orders.
import ./catalog { Catalog }

// What the command line names. Staff's commands take this, so they can't be part of the trial.
pub data Office { catalog_file: Path, orders_folder: Path }

// The trial goes by the built-in sample, and makes its orders folder for its first order. No other
// run makes one, since no porter would look in it.
pub type Setup = trial | real(Office)

pub fn default_orders_folder() -> Path { "orders" }

pub fn Setup.orders_folder(self) -> Path {
  match self {
    :trial => default_orders_folder()
    :real(office) => office.orders_folder
  }
}

// Reads the catalog as it is now.
pub fn Setup.load_catalog(self) -> Catalog {
  claim if succeeds and self is :real(office) {
    last Catalog.load(office.catalog_file) returned loaded and identical(loaded, result)
  }

  match self {
    :trial => Catalog.sample()
    :real(office) => Catalog.load(office.catalog_file)
  }
}
