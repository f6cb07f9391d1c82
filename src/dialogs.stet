// The dialogs, which take every key while they're open.
part of view

fn Screen.open(edit self, dialog: Dialog) {
  @dialog = dialog
  @problem.clear()
}

// The last rows of a dialog, which say what's wrong and which keys work.
fn Screen.dialog_footer(edit self, keys: Str) {
  if not @problem.is_empty() { ui.text(@problem, style: bad) }
  ui.label(keys, style: muted)
  if ui.is_pressed(:escape) { @dialog = none }
}

fn Screen.open_visit_dialog(edit self) {
  @typed_ticket = if @app.visit is some(chosen) { chosen.ticket } else { "" }
  @is_ticket_untouched = true
  @typed_day = "{@app.day()}"
  @open(:visit)
}

fn Screen.visit_dialog(edit self) {
  ui.dialog("visit", "Your visit", width: dialog_width, gap: 1, () => {
    ui.intercept_keys(event => {
      if @is_ticket_untouched and ui.has_focus("Reader's ticket") { @touch_ticket(event) }
      false
    })

    if field("Reader's ticket", edit @typed_ticket) { ui.focus("Date of visit") }
    if field("Date of visit", edit @typed_day) { @accept_visit() }
    @dialog_footer("Enter continue  Tab other field  Esc cancel")
  })
}

// Typing replaces the last ticket, unless a key has first moved the cursor or deleted something.
// The field then gets the event as usual.
fn Screen.touch_ticket(edit self, event: tui.Event) {
  match event {
    :key(:char(_), :plain) | :paste(_) => @typed_ticket.clear()
    :key(:backspace | :left | :right | :home | :end, _) => {}
    :key(:char('a' | 'b' | 'e' | 'f' | 'h' | 'u' | 'w'), :ctrl) | :key(:char('b' | 'f'), :alt) => {}
    else => return
  }

  @is_ticket_untouched = false
}

// An input with a title beside it. Returns true when Enter is pressed.
fn field(title: Str, edit value: Text) -> Bool {
  var is_entered = false
  ui.row(() => {
    ui.label(title, width: :fixed(16))
    ui.label("> ", style: muted)
    is_entered = ui.text_input(title, edit value)
  })

  is_entered
}

fn Screen.accept_visit(edit self) {
  chosen = visit.parse(@typed_ticket, @typed_day, @app.now.date) catch mistake {
    @problem = mistake.message
    if mistake is :bad_ticket { ui.focus("Reader's ticket") }
    return
  }

  current = @setup.load_catalog() catch e {
    @problem = unusable_catalog(e.reason)
    return
  }

  history = orders.load(@setup, chosen) catch e {
    @problem = "Your earlier orders can't be read, so please ask staff: {e.reason}"
    return
  }

  if @has_ordered and @app.visit?.ticket != some(chosen.ticket) {
    self = Screen.new(App.new(current, @app.now), @setup)
  } else {
    @take_up(current)
  }

  @app.set_visit(chosen, history, orders.load_others(@setup, chosen))
  @dialog = none
}

fn unusable_catalog(reason: Str) -> Text {
  "The catalog can't be used, so please ask staff: {reason}"
}

fn Screen.add_dialog(edit self) {
  ui.dialog("add", "Add a reference", width: dialog_width, gap: 1, () => {
    ui.text(
      "Type series/file/items, as in HO 45/9/3-10,12. Stop early for whole files, as in HO 45/9-11, or for a whole series."
    )
    if field("Reference", edit @typed_reference) { @add_typed_reference() }
    @dialog_footer("Enter add  Esc cancel")
  })
}

fn Screen.add_typed_reference(edit self) {
  requests = reference.parse(@typed_reference) catch mistake {
    @problem = mistake.message
    return
  }

  @app.add(requests)
  @selected_request = @app.requests.find(requests[0]) else panic("it has just been added")
  @page = :order
  @typed_reference.clear()
  @dialog = none
}

fn Screen.place_dialog(edit self, refused: Int, clock: fn() -> LocalTime) {
  ui.dialog("place", "Place this order?", width: dialog_width, gap: 1, () => {
    ui.column(() => {
      for round in @app.plan.deliveries.chunks_by(trip => trip.arrives) {
        ui.text("{schedule.clock(round[0].arrives)}  {round.map(trip => copy trip.box).join(", ")}")
      }
    })

    if refused > 0 {
      ui.text("{refused} refused. The timetable says why.", style: bad)
    }

    ui.text("An order can be added to later, but not withdrawn.")
    @dialog_footer("y place it  Esc go back")
    if ui.is_pressed(:char('y')) { @confirm(clock) }
  })
}

fn Screen.quit_dialog(edit self) {
  ui.dialog("quit", "Leave without ordering?", width: dialog_width, gap: 1, () => {
    ui.text("The order hasn't been placed, so these boxes won't be fetched.")
    @dialog_footer("y leave  Esc go back")
    if ui.is_pressed(:char('y')) { ui.quit() }
  })
}
