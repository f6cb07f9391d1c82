// The staff's commands, which print their answer and return the exit code.
import io
import system
import time { Date, TimeOfDay }
import ./catalog { Catalog }
import ./fetch
import ./options { TypedSlip }
import ./orders
import ./recalls
import ./returns
import ./setup { Office }
import ./visit { Visit }

// It exits with 0 only if every order was read and no slip is recalled.
pub fn print_recalls(archive: Catalog, office: Office, today: Date) -> u8 {
  claim never uses files except [files.read]

  saved = orders.survey(office.orders_folder, today)
  recalled = recalls.find(archive, saved.slips)
  for recall in recalled { Console.print("{recall}") }
  for problem in saved.problems { Log.line("slips: {system.unquoted_line(problem)}") }
  if not recalled.is_empty() or not saved.problems.is_empty() { return 1 }

  Console.print("No slips to recall.")
  0
}

// It exits with 0 only if every order was read and the round is known.
pub fn print_fetch_list(archive: Catalog, office: Office, day: Date, typed_round: Text?) -> u8 {
  claim never uses files except [files.read]

  saved = orders.survey_day(:real(office), day)
  for problem in saved.problems { Log.line("slips: {system.unquoted_line(problem)}") }

  var round: TimeOfDay? = none
  if typed_round is some(typed) {
    known = archive.rounds.map(each => each.arrives)
      + saved.slips.map(slip => slip.arrival.booking.arrives)
    round = known.first_where(arrives => some(arrives) == TimeOfDay.parse(typed))
    if round is none {
      return io.report(1, "slips: no round or slip arrives at {system.unquoted_line(typed)}")
    }
  }

  errands = fetch.errands(archive, saved.slips, round)
  for line in fetch.lines(day, errands) { Console.print(line) }
  if not saved.problems.is_empty() { return 1 }

  if errands.is_empty() { Console.print("Nothing to fetch.") }
  0
}

pub fn return_box(office: Office, slip: TypedSlip, today: Date) -> u8 {
  chosen = slip.visit(today) else return report_bad_ticket(slip)
  spelling = returns.return_box(office, chosen, slip.box) catch e {
    return report_unmarked(e, "return", slip.box, chosen)
  }

  Console.print("{spelling} returned by {chosen.ticket}.")
  0
}

pub fn undo_return(office: Office, slip: TypedSlip, today: Date) -> u8 {
  chosen = slip.visit(today) else return report_bad_ticket(slip)
  undone = returns.undo_return(office, chosen, slip.box) catch e {
    return report_unmarked(e, "undo the return of", slip.box, chosen)
  }

  if undone.was_returned {
    Console.print("Return of {undone.box} by {chosen.ticket} undone.")
  } else {
    Console.print("{undone.box} wasn't returned by {chosen.ticket}.")
  }

  0
}

fn report_bad_ticket(slip: TypedSlip) -> u8 {
  io.report(1, "slips: there's no slip for {slip.reader}, which isn't a ticket")
}

fn report_unmarked(failure: returns.NotMarked, action: Str, box: Str, chosen: Visit) -> u8 {
  message = match failure {
    :no_such_slip => "{chosen.ticket} has no slip for {box} on {chosen.day}"
    :failed(reason) => "can't {action} {box} for {chosen.ticket}: {reason}"
  }

  io.report(1, "slips: {system.unquoted_line(message)}")
}
