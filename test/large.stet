// Orders a whole series of a million items.
import io
import ./driver { Desk }

const file_count = 20_000
const items_per_file = 50

// Each file has a box of its own, and the higher its number, the earlier its shelf.
fn catalog() -> Text {
  var shelves = List<Text>(), files = List<Text>()
  for file in 1..=file_count {
    shelves.push("\"Box {file}\": \"A-{file_count - file}\"")
    items = List.filled_by(items_per_file, index => {
      "\{\"number\": {items_per_file - index}, \"title\": \"A letter\", \"box\": \"Box {file}\"}"
    })

    files.push("\{\"number\": {file}, \"title\": \"Letters\", \"items\": [{items.join(",")}]}")
  }

  """
    \{"archive": "Large", "boxes_per_round": 12,
     "rounds": [\{"order_by": "09:00", "arrives": "10:00"}],
     "shelves": \{{shelves.join(",")}},
     "series": [\{"code": "FO 371", "title": "Dispatches", "files": [{files.join(",")}]}]}
    """
}

fn main() {
  io.make_folders("orders")
  io.save("catalog.json", catalog())
  var desk = Desk.start()
  desk.press("aFO 371\r")
  desk.wait_for("600 items coming  999400 refused")
  desk.press("py")
  desk.wait_for("Order placed")
  desk.press("\r")
  desk.quit()

  slips = io.read_text("orders/2900-01-01/R1/1/slips.txt")
  if not slips.starts_with("10:00 round  Shelf A-19988  Box 12\n") {
    panic("the first slip is wrong")
  }

  timetable = io.read_text("orders/2900-01-01/R1/1/timetable.txt")
  if timetable.count("over your limit") != file_count - 12 { panic("a refusal is missing") }

  io.save("catalog.json", catalog().replace(`"Box 7"}`, `"Box 7", "fragile": true}`))
  (recalls, _) = driver.complaints(["catalog.json", "--recalls"])
  if recalls != "2900-01-01  10:00  Box 7  reader R1  order 1  fragile\n" {
    panic("the recalls are {recalls}")
  }
}
