// The pages that fill the middle of the screen.
part of view

fn empty_page(message: Str) {
  ui.panel("", height: :fill, padding: (1, 1), () => ui.text(message))
}

fn Screen.paper_page(self, sheet: Paper) {
  if @app.visit is none {
    return empty_page("Press v to give your reader's ticket first.")
  }

  if sheet.rows.is_empty() { return empty_page("There's nothing new to fetch.") }

  ui.panel("", padding: (1, 0), () => {
    ui.scroll_list(@page.name, sheet.rows.size, index => {
      ui.text(sheet.rows[index].text, style: style_of(sheet.rows[index].emphasis))
    })
  })
}

fn Screen.order_page(edit self) {
  count = @app.requests.size
  if count == 0 {
    return empty_page(
      "Nothing is on the form yet. Press a to add a reference, or 4 to choose from the catalog."
    )
  }

  ui.panel("Requests, most wanted first", height: :fixed(min(count, max_request_rows) + 2), () => {
    @selected_request = ui.list("requests", count, @selected_request, index => {
      request_row(@app.requests[index], @app.lines_of(index))
    })
  })

  selected = @selected_request
  @lines_panel(@app.requests[selected], @app.lines_of(selected))
  if ui.is_pressed(:char('d'), help: "delete") { @app.remove(selected) }
  if ui.is_pressed(:char('+'), help: "sooner") and selected > 0 { @move_request(selected - 1) }
  if ui.is_pressed(:char('-'), help: "later") and selected + 1 < count {
    @move_request(selected + 1)
  }
}

fn Screen.move_request(edit self, to: Size) {
  @app.swap(@selected_request, to)
  @selected_request = to
}

fn request_row(request: Request, lines: [Line]) {
  coming = lines.count(line => line.outcome is not :refused(_))
  ui.row(gap: 2, padding: (1, 0), () => {
    ui.label("{request}", width: :fill)
    if coming > 0 {
      ui.label("{coming.with_noun("item", "items")} coming", style: good)
    }

    if coming < lines.size { ui.label("{lines.size - coming} refused", style: bad) }
  })
}

// The focus stays on the list of requests, so it's Page Up and Page Down that scroll these.
fn Screen.lines_panel(self, request: Request, lines: [Line]) {
  name = "lines of {request}"
  ui.panel("{request}", padding: (1, 0), () => {
    ui.scroll_list(name, lines.size, takes_focus: false, index => line_row(lines[index]))
  })

  if @dialog is not none { return }
  ui.intercept_keys(event => {
    (first, end) = ui.visible_items(name)
    match event {
      :key(:page_down, :plain) => ui.scroll_by(name, end - first)
      :key(:page_up, :plain) => ui.scroll_by(name, first - end)
      else => return false
    }

    true
  })
}

fn line_row(line: Line) {
  ui.row(gap: 2, () => {
    ui.label(unicode.pad_end("{line.entry.reference()}", reference_columns))
    ui.label(if line.entry is :listed(document) { document.item.title } else { "" }, width: :fill)
    match line.outcome {
      :refused(reason) => ui.label("{reason}", style: bad)
      :assigned(source, arrives) | :ordered_earlier(source, arrives) => {
        ui.label(if source.is_copy { "copy in {source.box}" } else { source.box })
        ui.label(schedule.clock(arrives), style: good)
      }
    }
  })
}

fn Screen.catalog_page(edit self) {
  count = @browser.row_count(@app.catalog)
  title = @browser.title(@app.catalog, @app.day())
  ui.panel(title, () => {
    @browser.selected = ui.list(title, count, @browser.selected, index => {
      row = @browser.row(@app.catalog, @app.day(), index)
      catalog_row(row, is_on_form: @app.requests.has(row.request))
    })
  })

  if ui.is_pressed(:char(' '), help: "tick") {
    @app.toggle(@browser.row(@app.catalog, @app.day(), @browser.selected).request)
  }

  if @browser.can_open() and ui.is_pressed(:enter, help: "open") { @browser.open() }
  if not @browser.is_at_top() and ui.is_pressed(:escape, help: "back") { @browser.go_back() }
}

fn catalog_row(row: browser.Row, is_on_form: Bool) {
  ui.row(gap: 1, padding: (1, 0), () => {
    ui.label(if is_on_form { "[x]" } else { "[ ]" })
    ui.label(unicode.pad_end("{row.request}", reference_columns))
    ui.label(row.title, width: :fill)
    ui.label(row.note, style: caution)
  })
}
