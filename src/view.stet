// What the screen shows, and what each key does.
import unicode
import zone { LocalTime }
import extra/term_ui as ui
import extra/tui { Style }
import ./app { App }
import ./browser { Browser }
import ./orders
import ./paper { Emphasis, Paper }
import ./plan { Line }
import ./reference { Request }
import ./schedule
import ./visit

const muted = Style { dim: true }
const good = Style { color: :green }
const bad = Style { color: :red }

const max_request_rows = 6
const dialog_width: ui.Length = :fixed(66)
const reference_columns = 14

table Page  | title: Str       | key: Char {
  order     | "Order"          | '1'
  timetable | "Timetable"      | '2'
  slips     | "Porters' slips" | '3'
  catalog   | "Catalog"        | '4'
}

table style_of(emphasis: Emphasis) -> Style {
  :plain   => Style {}
  :heading => Style { color: :cyan, bold: true }
  :warning => bad
  :faint   => muted
}

type Dialog = visit | add | place | quit | notice(title: Text, message: Text)

pub type Screen {
  pub readonly app: App,
  orders_folder: Path,
  page: Page = :order,
  selected_request: Size = 0,
  browser: Browser = Browser.new(),
  dialog: Dialog? = none,
  typed_reference: Text = "",
  typed_ticket: Text = "",
  typed_day: Text = "",
  // Why the open dialog couldn't accept what was typed.
  problem: Text = "",
}

pub fn Screen.new(take app: App, take orders_folder: Path) -> Screen {
  var screen = Screen { app, orders_folder }
  screen.open_visit_dialog()
  screen
}

// This runs again after every key or timer, so change the state only inside a handler, such as
// `if ui.is_pressed(…)` or `if ui.every(…)`.
pub fn Screen.show(edit self, now: LocalTime) {
  if ui.every("clock", 1s) { @keep_time(now) }

  @header()
  @page_tabs()
  match @page {
    :order => @order_page()
    :timetable => @paper_page(@app.timetable)
    :slips => @paper_page(@app.slips)
    :catalog => @catalog_page()
  }

  if ui.is_pressed(:char('a'), help: "add") { @open(:add) }
  if ui.is_pressed(:char('p'), help: "place order") { @ask_to_place() }
  if ui.is_pressed(:char('v'), help: "visit") { @open_visit_dialog() }
  if ui.is_pressed(:char('q'), help: "quit") {
    if @app.plan.deliveries.is_empty() { ui.quit() } else { @open(:quit) }
  }

  ui.key_help()

  match @dialog {
    none => {}
    some(:visit) => @visit_dialog()
    some(:add) => @add_dialog()
    some(:place) => @place_dialog(now)
    some(:quit) => @quit_dialog()
    some(:notice(title, message)) => @notice_dialog(title, message)
  }
}

// A reader never confirms an order that has changed since they asked to place it.
fn Screen.keep_time(edit self, now: LocalTime) {
  if @app.set_time(now) and @dialog is some(:place) {
    @open(:notice("Not placed", "A round has just closed. Check the new times, and press p again."))
  }
}

fn Screen.header(self) {
  ui.row(padding: (1, 0), style: Style { color: :black, background: :cyan }, () => {
    ui.label(@app.catalog.archive, style: Style { bold: true }, width: :fill)
    reader = if @app.visit is some(chosen) { "Reader {chosen.ticket}" } else { "No ticket yet" }
    ui.label("{reader}, visiting on {@app.day()}")
  })
}

fn Screen.page_tabs(edit self) {
  ui.row(
    gap: 1,
    () => for page in Page.all {
      ui.row(() => {
        ui.label(" {page.key} {page.title} ", style: Style { reverse: page == @page })
        if ui.is_clicked() { @page = page }
      })

      if ui.is_pressed(:char(page.key)) { @page = page }
    },
  )

  count = Page.all.size
  if ui.is_pressed(:right) { @page = Page.all[(Int(@page) + 1) % count] }
  if ui.is_pressed(:left) { @page = Page.all[(Int(@page) + count - 1) % count] }
}

fn empty_page(message: Str) {
  ui.panel("", height: :fill, padding: (1, 1), () => ui.text(message))
}

fn Screen.paper_page(self, sheet: Paper) {
  if @app.visit is none {
    return empty_page("Press v to give your reader's ticket first.")
  }

  if sheet.rows.is_empty() { return empty_page("There's nothing new to fetch.") }

  ui.panel("", padding: (1, 0), () => {
    ui.scroll_list(@page.name, sheet.rows.size, index => {
      ui.text(sheet.rows[index].text, style: style_of(sheet.rows[index].emphasis))
    })
  })
}

fn Screen.order_page(edit self) {
  count = @app.requests.size
  if count == 0 {
    return empty_page(
      "Nothing is on the form yet. Press a to add a reference, or 4 to choose from the catalog."
    )
  }

  ui.panel("Requests, most wanted first", height: :fixed(min(count, max_request_rows) + 2), () => {
    @selected_request = ui.list("requests", count, @selected_request, index => {
      request_row(@app.requests[index], @app.lines_of(index))
    })
  })

  selected = @selected_request
  lines_panel(@app.requests[selected], @app.lines_of(selected))
  if ui.is_pressed(:char('d'), help: "delete") { @app.remove(selected) }
  if ui.is_pressed(:char('+'), help: "sooner") and selected > 0 { @move_request(selected - 1) }
  if ui.is_pressed(:char('-'), help: "later") and selected + 1 < count {
    @move_request(selected + 1)
  }
}

fn Screen.move_request(edit self, to: Size) {
  @app.swap(@selected_request, to)
  @selected_request = to
}

fn request_row(request: Request, lines: [Line]) {
  coming = lines.count(line => line.outcome is not :refused(_))
  ui.row(gap: 2, padding: (1, 0), () => {
    ui.label("{request}", width: :fill)
    if coming > 0 {
      ui.label("{coming.with_noun("item", "items")} coming", style: good)
    }

    if coming < lines.size { ui.label("{lines.size - coming} refused", style: bad) }
  })
}

// The focus stays on the list of requests, so it's Page Up and Page Down that scroll these.
fn lines_panel(request: Request, lines: [Line]) {
  name = "lines of {request}"
  ui.panel("{request}", padding: (1, 0), () => {
    ui.scroll_list(name, lines.size, takes_focus: false, index => line_row(lines[index]))
  })

  ui.intercept_keys(event => {
    (first, end) = ui.visible_items(name)
    match event {
      :key(:page_down, :plain) => ui.scroll_by(name, end - first)
      :key(:page_up, :plain) => ui.scroll_by(name, first - end)
      else => return false
    }

    true
  })
}

fn line_row(line: Line) {
  ui.row(gap: 2, () => {
    ui.label(unicode.pad_end("{line.entry.reference()}", reference_columns))
    ui.label(if line.entry is :listed(document) { document.item.title } else { "" }, width: :fill)
    match line.outcome {
      :refused(reason) => ui.label("{reason}", style: bad)
      :assigned(source, arrives) | :ordered_earlier(source, arrives) => {
        ui.label(if source.is_copy { "copy in {source.box}" } else { source.box })
        ui.label(schedule.clock(arrives), style: good)
      }
    }
  })
}

fn Screen.catalog_page(edit self) {
  count = @browser.row_count(@app.catalog)
  title = @browser.title(@app.catalog, @app.day())
  ui.panel(title, () => {
    @browser.selected = ui.list(title, count, @browser.selected, index => {
      row = @browser.row(@app.catalog, @app.day(), index)
      catalog_row(row, is_on_form: @app.requests.has(row.request))
    })
  })

  if ui.is_pressed(:char(' '), help: "tick") {
    @app.toggle(@browser.row(@app.catalog, @app.day(), @browser.selected).request)
  }

  if @browser.can_open() and ui.is_pressed(:enter, help: "open") { @browser.open() }
  if not @browser.is_at_top() and ui.is_pressed(:escape, help: "back") { @browser.go_back() }
}

fn catalog_row(row: browser.Row, is_on_form: Bool) {
  ui.row(gap: 1, padding: (1, 0), () => {
    ui.label(if is_on_form { "[x]" } else { "[ ]" })
    ui.label(unicode.pad_end("{row.request}", reference_columns))
    ui.label(row.title, width: :fill)
    ui.label(row.note, style: Style { color: :yellow })
  })
}

fn Screen.open(edit self, dialog: Dialog) {
  @dialog = dialog
  @problem.clear()
}

// The last rows of a dialog, which say what's wrong and which keys work.
fn Screen.dialog_footer(edit self, keys: Str) {
  if not @problem.is_empty() { ui.text(@problem, style: bad) }
  ui.label(keys, style: muted)
  if ui.is_pressed(:escape) { @dialog = none }
}

fn Screen.open_visit_dialog(edit self) {
  @typed_ticket = if @app.visit is some(chosen) { chosen.ticket } else { "" }
  @typed_day = "{@app.day()}"
  @open(:visit)
}

fn Screen.visit_dialog(edit self) {
  ui.dialog("visit", "Your visit", width: dialog_width, gap: 1, () => {
    if field("Reader's ticket", edit @typed_ticket) { ui.focus("Date of visit") }
    if field("Date of visit", edit @typed_day) { @accept_visit() }
    @dialog_footer("Enter continue  Tab other field  Esc cancel")
  })
}

// An input with a title beside it. Returns true when Enter is pressed.
fn field(title: Str, edit value: Text) -> Bool {
  var is_entered = false
  ui.row(() => {
    ui.label(title, width: :fixed(17))
    is_entered = ui.text_input(title, edit value)
  })

  is_entered
}

fn Screen.accept_visit(edit self) {
  chosen = visit.parse(@typed_ticket, @typed_day, @app.now.date) catch mistake {
    @problem = mistake.message
    if mistake is :bad_ticket { ui.focus("Reader's ticket") }
    return
  }

  history = orders.load(@orders_folder, chosen) catch e {
    @problem = "Your earlier orders can't be read, so please ask staff: {e.reason}"
    return
  }

  @app.set_visit(chosen, history)
  @dialog = none
}

fn Screen.add_dialog(edit self) {
  ui.dialog("add", "Add a reference", width: dialog_width, gap: 1, () => {
    ui.text(
      "Type series/file/items, as in HO 45/9/3-10,12. Stop early for whole files, as in HO 45/9-11, or for a whole series."
    )
    if ui.text_input("reference", edit @typed_reference) { @add_typed_reference() }
    @dialog_footer("Enter add  Esc cancel")
  })
}

fn Screen.add_typed_reference(edit self) {
  requests = reference.parse(@typed_reference) catch mistake {
    @problem = mistake.message
    return
  }

  @app.add(requests)
  @selected_request = @app.requests.find(requests[0]) else panic("it has just been added")
  @page = :order
  @typed_reference.clear()
  @dialog = none
}

fn Screen.ask_to_place(edit self) {
  if @app.visit is none { return @open_visit_dialog() }
  if @app.plan.deliveries.is_empty() {
    return @open(:notice("Not placed", "There's nothing new to fetch."))
  }

  @open(:place)
}

fn Screen.place_dialog(edit self, now: LocalTime) {
  ui.dialog("place", "Place this order?", width: dialog_width, gap: 1, () => {
    for round in @app.plan.deliveries.chunks_by(trip => trip.arrives) {
      ui.text("{schedule.clock(round[0].arrives)}  {round.map(trip => copy trip.box).join(", ")}")
    }

    refused = @app.plan.lines.count(line => line.outcome is :refused(_))
    if refused > 0 {
      ui.text("{refused} refused. The timetable says why.", style: bad)
    }

    ui.text("An order can be added to later, but not withdrawn.")
    @dialog_footer("y place it  Esc go back")
    if ui.is_pressed(:char('y')) {
      @keep_time(now)
      if @dialog is some(:place) { @place_order() }
    }
  })
}

fn Screen.place_order(edit self) {
  order = @app.order() else panic("the dialog opens only if there's an order")
  @open(save(@orders_folder, order))

  // Even a save that failed may have gone through, so the folder has the last word.
  history = orders.load(@orders_folder, order.visit) catch e {
    // The form may now be out of date, but `orders.place` would refuse it.
    return @open(:notice("Please ask staff", "Your orders can't be read back: {e.reason}"))
  }

  @app.set_visit(order.visit, history)
  if history.last_number >= order.number { @page = :timetable }
}

// Returns what to tell the reader.
fn save(orders_folder: Path, order: orders.Order) -> Dialog {
  folder = orders.place(orders_folder, order) catch e {
    return match e {
      :out_of_date => :notice(
        "Not placed",
        "Another order has been placed for this visit. Check the form, and press p again.",
      )
      :failed(reason) => :notice("Please ask staff", "The order couldn't be saved safely: {reason}")
    }
  }

  :notice("Order placed", "The porters' slips and your timetable are in {folder.display()}")
}

fn Screen.quit_dialog(edit self) {
  ui.dialog("quit", "Leave without ordering?", width: dialog_width, gap: 1, () => {
    ui.text("The order hasn't been placed, so these boxes won't be fetched.")
    @dialog_footer("y leave  Esc go back")
    if ui.is_pressed(:char('y')) { ui.quit() }
  })
}

fn Screen.notice_dialog(edit self, title: Str, message: Str) {
  ui.dialog("notice", title, width: dialog_width, gap: 1, () => {
    ui.text(message)
    @dialog_footer("Enter continue")
    if ui.is_pressed(:enter) { @dialog = none }
  })
}
