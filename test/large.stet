// Orders a whole series of a million items, and then a dozen boxes on a day that has 3,000 slips.
import io
import ./driver { Desk }

const file_count = 20_000
const items_per_file = 50
const slip_count = 3000

// Each file has a box of its own, and the higher its number, the earlier its shelf.
fn catalog() -> Text {
  var shelves = List<Text>(), files = List<Text>()
  for file in 1..=file_count {
    shelves.push("\"Box {file}\": \"A-{file_count - file}\"")
    items = List.filled_by(items_per_file, index => {
      "\{\"number\": {items_per_file - index}, \"title\": \"A letter\", \"box\": \"Box {file}\"}"
    })

    files.push("\{\"number\": {file}, \"title\": \"Letters\", \"items\": [{items.join(",")}]}")
  }

  """
    \{"archive": "Large", "boxes_per_round": 12,
     "rounds": [\{"order_by": "09:00", "arrives": "10:00"}],
     "shelves": \{{shelves.join(",")}},
     "series": [\{"code": "FO 371", "title": "Dispatches", "files": [{files.join(",")}]}]}
    """
}

// Readers from T1 on each have one of the last boxes, in orders as the old program saved them.
fn save_other_orders() {
  for reader in 1..=slip_count {
    file = file_count + 1 - reader
    booking = "\"booking\": \{\"box\": \"Box {file}\", \"arrives\": \"10:00:00\"}"
    rest = "\"is_whole\": true, \"originals\": [\"FO 371/{file}/1-50\"], \"copies\": []"
    folder: Path = "orders/2900-01-01/T{reader}/1"
    io.make_folders(folder, durable: false)
    io.save("{folder}/order.json", "\{\"arrivals\": [\{{booking}, {rest}}]}", durable: false)
  }
}

fn finish_within<E>(limit: Duration, job: Str, work: fn() fails E) {
  started_at = Clock.monotonic()
  work()
  taken = Clock.monotonic() - started_at
  if taken >= limit { panic("{job} took {taken}") }
}

fn order_on_busy_day() {
  save_other_orders()
  var desk = Desk.start(ticket: "r2")
  finish_within(1s, "editing", () => {
    desk.press("aFO 371/16989-17001\r")
    desk.wait_for("600 items coming  50 refused")
  })

  finish_within(10s, "saving", () => {
    desk.press("py")
    desk.wait_for("Order placed")
  })

  desk.press("\r")
  desk.quit()

  finish_within(10s, "--fetch", () => {
    list = driver.output_of(["catalog.json", "--fetch", "--date", "2900-01-01"])
    if not list.starts_with("2900-01-01  10:00  3024 boxes\nA-0  Box 20000\n  T1  whole box\n")
        or list.count("whole box") != 3023
        or not list.contains("Box 7\n  R1  DO NOT ISSUE, recalled\n") {
      panic("the fetch list is wrong: {list.lines().size} lines from {list.first_bytes(80)}")
    }
  })

  slip: List<Text> = ["Box 20000", "--reader", "T1", "--date", "2900-01-01", "catalog.json"]
  _ = driver.output_of(["--return"] + slip)
  finish_within(10s, "--undo-return", () => {
    printed = driver.output_of(["--undo-return"] + slip)
    if printed != "Return of Box 20000 by T1 undone.\n" { panic("it printed {printed}") }
  })
}

fn main() {
  driver.set_up(catalog())
  var desk = Desk.start()
  desk.press("aFO 371\r")
  desk.wait_for("600 items coming  999400 refused")
  desk.press("py")
  desk.wait_for("Order placed")
  desk.press("\r")
  desk.quit()

  slips = io.read_text("orders/2900-01-01/R1/1/slips.txt")
  if not slips.starts_with("10:00 round  Shelf A-19988  Box 12\n") {
    panic("the first slip is wrong")
  }

  timetable = io.read_text("orders/2900-01-01/R1/1/timetable.txt")
  if timetable.count("over your limit") != file_count - 12 { panic("a refusal is missing") }

  io.save("catalog.json", catalog().replace(`"Box 7"}`, `"Box 7", "fragile": true}`))
  (recalls, _) = driver.complaints(["catalog.json", "--recalls"])
  if recalls != "2900-01-01  10:00  Box 7  reader R1  order 1  fragile\n" {
    panic("the recalls are {recalls}")
  }

  order_on_busy_day()
}
