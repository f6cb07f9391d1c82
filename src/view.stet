// What the screen shows, and what each key does.
part pages, dialogs, notices, ordering

import unicode
import zone { LocalTime }
import extra/term_ui as ui
import extra/tui { Style }
import ./app { App }
import ./browser { Browser }
import ./catalog { Catalog }
import ./orders
import ./paper { Emphasis, Paper }
import ./placing
import ./plan { Line }
import ./reference { Request }
import ./schedule
import ./setup { Setup }
import ./timetable
import ./visit

const muted = Style { dim: true }
const good = Style { color: :green }
const caution = Style { color: :yellow }
const bad = Style { color: :red }

const max_request_rows = 6
const dialog_width: ui.Length = :fixed(66)
const reference_columns = 14

table Page  | title: Str       | key: Char {
  order     | "Order"          | '1'
  timetable | "Timetable"      | '2'
  slips     | "Porters' slips" | '3'
  catalog   | "Catalog"        | '4'
}

table style_of(emphasis: Emphasis) -> Style {
  :plain   => Style {}
  :heading => Style { color: :cyan, bold: true }
  :warning => bad
  :faint   => muted
}

type Dialog = visit | add | place(refused: Int) | quit | notice(Notice)

pub type Screen {
  pub readonly app: App,
  setup: Setup,
  // Once this is true, another ticket is another reader, and not a correction.
  has_ordered: Bool = false,
  page: Page = :order,
  selected_request: Size = 0,
  browser: Browser = Browser.new(),
  dialog: Dialog? = none,
  typed_reference: Text = "",
  typed_ticket: Text = "",
  // The field shows the last ticket, which nobody has begun to edit.
  is_ticket_untouched: Bool = false,
  typed_day: Text = "",
  // Why the open dialog couldn't accept what was typed.
  problem: Text = "",
}

pub fn Screen.new(take app: App, take setup: Setup) -> Screen {
  var screen = Screen { app, setup }
  screen.open_visit_dialog()
  screen
}

// This runs again after every key or timer, so change the state only inside a handler, such as
// `if ui.is_pressed(…)` or `if ui.every(…)`.
pub fn Screen.show(edit self, clock: fn() -> LocalTime) {
  if ui.every("clock", 1s) { @keep_time(clock()) }

  @header()
  @page_tabs()
  if not @app.others.is_complete { ui.text(holds_unknown, style: bad) }
  match @page {
    :order => @order_page()
    :timetable => @paper_page(@app.timetable)
    :slips => @paper_page(@app.slips)
    :catalog => @catalog_page()
  }

  if ui.is_pressed(:char('a'), help: "add") { @open(:add) }
  if ui.is_pressed(:char('p'), help: "place order") { @ask_to_place() }
  if ui.is_pressed(:char('v'), help: "visit") { @open_visit_dialog() }
  if ui.is_pressed(:char('q'), help: "quit") {
    if @app.plan.deliveries.is_empty() { ui.quit() } else { @open(:quit) }
  }

  ui.key_help()

  match @dialog {
    none => {}
    some(:visit) => @visit_dialog()
    some(:add) => @add_dialog()
    some(:place(refused)) => @place_dialog(refused, clock)
    some(:quit) => @quit_dialog()
    some(:notice(notice)) => @notice_dialog(notice)
  }
}

fn Screen.take_up(edit self, take current: Catalog) {
  if current == @app.catalog.value { return }

  @app.set_catalog(current)
  @browser = Browser.new()  // It knows its place by positions in the old catalog.
}

fn Screen.header(self) {
  ui.row(padding: (1, 0), style: Style { color: :black, background: :cyan }, () => {
    ui.label(@app.catalog.archive, style: Style { bold: true }, width: :fill)
    reader = if @app.visit is some(chosen) { "Reader {chosen.ticket}" } else { "No ticket yet" }
    ui.label("{reader}, visiting on {@app.day()}")
  })
}

fn Screen.page_tabs(edit self) {
  ui.row(gap: 1, () => {
    for page in Page.all {
      ui.row(() => {
        ui.label(" {page.key} {page.title} ", style: Style { reverse: page == @page })
        if ui.is_clicked() { @page = page }
      })

      if ui.is_pressed(:char(page.key)) { @page = page }
    }

    // The timetable looks the same before and after the order is placed.
    waiting = @app.plan.deliveries.size
    ui.spacer()
    if waiting > 0 {
      ui.label("{waiting.with_noun("box", "boxes")} not ordered yet ", style: caution)
    }
  })

  count = Page.all.size
  if ui.is_pressed(:right) { @page = Page.all[(Int(@page) + 1) % count] }
  if ui.is_pressed(:left) { @page = Page.all[(Int(@page) + count - 1) % count] }
}
