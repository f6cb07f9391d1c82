// The dialog that tells a reader what has become of their order.
part of view

// Esc closes every notice. Many readers follow `y` with Enter, so Enter never closes one that says
// that a confirmed order wasn't placed or safely saved.
table NoticeKind        | title: Str         | closes_on_enter: Bool | offers_p: Bool {
  // These come before the reader has confirmed.
  nothing_new           | "Not placed"       | true                  | false
  orders_unreadable     | "Not placed"       | true                  | true
  question_lapsed       | "Not placed"       | true                  | false
  // These answer `y`.
  not_placed            | "Not placed"       | false                 | true
  not_safely_saved      | "Please ask staff" | false                 | false
  placed                | "Order placed"     | true                  | false
  placed_but_unreadable | "Please ask staff" | true                  | false
}

data Notice { kind: NoticeKind, message: Text }

fn Screen.notify(edit self, kind: NoticeKind, message: Str) {
  @open(:notice(Notice { kind, message }))
}

fn Screen.notice_dialog(edit self, notice: Notice) {
  kind = notice.kind
  ui.dialog(kind.name, kind.title, width: dialog_width, gap: 1, () => {
    ui.text(notice.message)
    close = if kind.closes_on_enter { "Enter continue" } else { "Esc continue" }
    @dialog_footer(if kind.offers_p { "{close}  p place order" } else { close })
    if kind.closes_on_enter and ui.is_pressed(:enter) { @dialog = none }
    if kind.offers_p and ui.is_pressed(:char('p')) { @ask_to_place() }

    // A round closed while the question was showing, so the reader's `y` may be on its way.
    if kind is :question_lapsed and ui.is_pressed(:char('y')) {
      @notify(:not_placed, notice.message)
    }
  })
}
