// Placing the form's order, from the reader's `p` to the notice that ends it. This draws nothing.
part of view

const round_closed = "A round has just closed. Check the new times, and press p again."

// Staff learn which order it is from `--fetch`. A reader isn't told who else is coming.
const holds_unknown = "An order for this day can't be read, so please ask staff before you order."

fn Screen.ask_to_place(edit self) {
  chosen = @app.visit else return @open_visit_dialog()
  @read_orders(chosen) catch e {
    return @notify(:orders_unreadable, unavailable("Your orders can't be read: {e.reason}"))
  }

  if not @app.others.is_complete { return @notify(:orders_unreadable, holds_unknown) }
  if @app.plan.deliveries.is_empty() {
    return @notify(:nothing_new, "There's nothing new to fetch.")
  }

  @open(:place(timetable.refusal_count(@app.plan.lines)))
}

// A reader never confirms an order that has changed since they asked to place it.
fn Screen.keep_time(edit self, now: LocalTime) {
  if @app.set_time(now) and @dialog is some(:place(_)) { @notify(:question_lapsed, round_closed) }
}

fn Screen.confirm(edit self, clock: fn() -> LocalTime) {
  @keep_time(clock())
  if @dialog is some(:place(_)) { @place_order(clock) } else { @notify(:not_placed, round_closed) }
}

fn Screen.place_order(edit self, clock: fn() -> LocalTime) {
  order = @app.order() else panic("the dialog opens only if there's an order")
  outcome = @save(order, clock)
  @open(:notice(outcome))
  @keep_time(clock())

  // Even a save that failed may have gone through, so the folder has the last word.
  @read_orders(order.visit) catch e {
    // The form may now be out of date, but `placing.place` would refuse it.
    if outcome.kind is not :placed { return }
    return @notify(:placed_but_unreadable, "Your orders can't be read back: {e.reason}")
  }

  if @app.history.last_number >= order.number() { @page = :timetable }
}

// Returns what to tell the reader.
fn Screen.save(edit self, order: placing.Order, clock: fn() -> LocalTime) -> Notice {
  folder = placing.place(@setup, order, () => @app.is_current_at(clock())) catch e {
    notice = notice_of(e)
    match take e {
      :catalog_changed(current) => {
        @take_up(current)
        @page = :timetable
      }
      :holds_changed => @page = :timetable
      :failed(_) => if placing.is_saved(@setup, order) { @has_ordered = true }
      else => {}
    }

    return notice
  }

  @has_ordered = true
  Notice {
    kind: :placed,
    message: "The porters' slips and your timetable are in {folder.display()}",
  }
}

fn Screen.read_orders(edit self, chosen: visit.Visit) {
  history = orders.load(@setup, chosen)
  others = orders.load_others(@setup, chosen)
  if history != @app.history.value or others != @app.others.value {
    @app.set_visit(chosen, history, others)
  }
}

fn notice_of(failure: placing.NotPlaced) -> Notice {
  message: Text = match failure {
    :catalog_changed(_) => "The catalog has changed. Check the new timetable, and press p again."
    :catalog_unusable(reason) => unusable_catalog(reason)
    :out_of_date => "Another order has been placed or recalled for this visit, or a box returned, or a return undone. Check the form, and press p again."
    :holds_unknown => holds_unknown
    :holds_changed => "Another reader has taken or freed something that you asked for. Check the new timetable, and press p again."
    :too_late => round_closed
    :unavailable(reason) => unavailable(reason)
    :failed(reason) => "The order couldn't be saved safely: {reason}"
  }

  Notice { kind: if failure is :failed(_) { :not_safely_saved } else { :not_placed }, message }
}

fn unavailable(reason: Str) -> Text { "The order wasn't placed, so please ask staff. {reason}" }
