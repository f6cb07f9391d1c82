// The disk that tests start with, and ways to see and tamper with the orders on it.
import system { FakeDisk }
import unix { FakeProcess }
import ./catalog { Catalog }
import ./fixtures { at, sample_json, today }
import ./placing { Order }
import ./plan { Plan }
import ./reference
import ./schedule { Booking }
import ./setup { Office }

with Fs, Disk, FileInfo, FileControl = office_disk(), Process = FakeProcess.new()

// It has a copy of the sample catalog, and an empty orders folder.
fn office_disk() -> FakeDisk {
  var disk = FakeDisk.new()
  disk.write_file("catalog.json", sample_json)
  disk.folders["orders"] = true
  disk
}

pub const office = Office { catalog_file: "catalog.json", orders_folder: "orders" }
pub const at_office: Setup = :real(office)

pub fn order_count() -> Int {
  io.walk("orders", _ => true).count(entry => entry.name.ends_with("order.json"))
}

// Every file and folder among the orders, with what each file holds.
pub fn all_saved() -> List<(Text, List<u8>)> {
  io.walk("orders", _ => true).map(entry => (copy entry.name, io.read(entry.path) catch _ { [] }))
}

// A saved paper's words, with single spaces.
pub fn words_in(path: Path) -> Text { io.read_text(path).words().list().join(" ") }

// The rows of each slip that the porters have for this reader today, in one order or in all.
fn printed_slips(ticket: Str, order: Int? = none) -> List<List<Text>> {
  folder: Path = "orders/{today}/{ticket}"
  var slips = List<List<Text>>()
  if not io.exists(folder) { return slips }
  for name in io.list_names(folder) {
    if order is some(number) and name != "{number}" { continue }
    for line in io.read_text("{folder}/{name}/slips.txt").lines() {
      if line.contains("Shelf") { slips.push([]) }
      slips[slips.size - 1].push(line)
    }
  }

  slips
}

// The first row of each of those slips.
pub fn slips_for(ticket: Str, order: Int? = none) -> List<Text> {
  printed_slips(ticket, order).map(rows => copy rows[0])
}

// By the printed slips, no item is for two readers, and a box that goes whole is on no other slip.
pub fn expect_nothing_promised_twice(tickets: [Str]) {
  slips = tickets.flat_map(ticket => printed_slips(ticket))
  items = slips.flat_map(slip => slip.filter(line => line.starts_with("  ")))
  expect Set.of(items.map(line => line.words().list().join(" "))).size == items.size
  for slip in slips {
    if slip[2].starts_with("Issue the whole box") {
      expect slips.count(other => other[0][5..] == slip[0][5..]) == 1
    }
  }
}

// Staff take back the slips of one of R1's orders for today, and remove its folder.
pub fn cancel_order(choice: u8) {
  folder: Path = "orders/{today}/R1"
  if not io.exists(folder) { return }
  names = io.list_names(folder)
  if not names.is_empty() { io.remove_tree("{folder}/{names[choice % names.size]}") }
}

// Saves an order of one slip for 2030-03-04, as an older build could have.
pub fn save_old_slip(ticket: Str, number: Int, box: Str, is_whole: Bool, reference: Str) {
  booking = "\"booking\":\{\"box\":\"{box}\",\"arrives\":\"09:45:00\"}"
  rest = "\"is_whole\":{is_whole},\"originals\":[\"{reference}\"],\"copies\":[]"
  folder: Path = "orders/2030-03-04/{ticket}/{number}"
  io.make_folders(folder)
  io.save("{folder}/order.json", "\{\"arrivals\":[\{{booking},{rest}}]}")
}

pub fn visit_of(ticket: Str) -> Visit { visit.parse(ticket, "{today}", today) }

pub const reader = Visit { ticket: "R1", day: today }

// An order of one slip, made without a form.
pub fn order_for(box: Str, take follows: History = History {}) -> Order {
  arrival = Arrival {
    booking: Booking { box, arrives: at(9, 45) },
    is_whole: false,
    originals: reference.parse("HO 45/9/1-6,8"),
    copies: [],
  }

  var slips = Paper {}
  slips.add("Fetch {box}")
  Order {
    visit: reader,
    catalog: Frozen.of(Catalog.sample()),
    plan: Frozen.of(Plan {}),
    follows,
    arrivals: [arrival],
    slips,
    timetable: Paper {},
  }
}

pub fn place_in_time(order: Order) -> Path { placing.place(at_office, order, () => true) }
