// Six readers have each returned one box, and staff undo all six returns at once. One is undone.
import tasks
import ./driver { Desk }

fn words_for(option: Text, ticket: Text) -> List<Text> {
  ["catalog.json", option, "Box 8", "--reader", ticket, "--date", "2900-01-01"]
}

fn main() {
  if not driver.output_of(["--help"]).contains("--undo-return BOX") { panic("--help lacks it") }

  driver.set_up()
  tickets = List.filled_by(6, number => "R{number}")
  for ticket in tickets {
    var desk = Desk.start(ticket: ticket)
    desk.press("aHO 45/8\rpy")
    desk.wait_for("Order placed")
    desk.press("\r")
    desk.quit()
    _ = driver.output_of(words_for("--return", ticket))
  }

  printed = tasks.map(tickets, ticket => driver.all_printed(words_for("--undo-return", ticket)))
  first = printed.find_where(text => text.ends_with("undone.\n")) else panic("none was: {printed}")
  if printed.count(text => text.ends_with("until R{first} returns Box 8\n")) != 5 {
    panic("five should be refused: {printed}")
  }

  list = driver.output_of(["catalog.json", "--fetch", "--date", "2900-01-01"])
  if list != "2900-01-01  09:45  1 box\nA-9-2  Box 8\n  R{first}  whole box\n" {
    panic("the fetch list is {list}")
  }
}
