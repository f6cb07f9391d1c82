// These tests run the real main on a fake terminal. Time is simulated, so waiting takes no time.
import sockets { FakeSignals }
import system { FakeDisk, FakeEnv, FakeLog, FakeStdin, FakeStdout }
import tasks
import unix { FakeProcess, FakeTerminal }
import extra/tui
import ./fixtures { edit_catalog, sample_json }

with Env = FakeEnv.new(),
  Fs, Disk, FileInfo, FileControl = FakeDisk.new(),
  Log = FakeLog.new(),
  Process = FakeProcess.new(),
  Signals = FakeSignals.new(),
  Stdin = FakeStdin { input: [], stays_open: true },
  Stdout, Console = FakeStdout.new(),
  Terminal = FakeTerminal.new()

test "q quits, and the terminal is put back" {
  // If the q were lost, the program would rightly keep running.
  run_as_written()
  Stdin.after(1s, "R1\r\r")
  Stdin.after(2s, "q")
  expect main() == 0 and Terminal.mode is :normal
  expect Stdout.out.contains("Sample Record Office")
}

test "Ctrl-C isn't a success" {
  run_as_written()
  Stdin.after(1s, "\x03")
  expect main() == 130
}

test "the terminal is put back after SIGTERM" {
  run_as_written()  // If the signal were lost, the program would rightly keep running.
  Signals.after(1s, :term)
  _ = main()
  expect Terminal.mode is :normal and Signals.exit_signal == :term
}

test "it says so if there's no terminal" {
  Terminal.attached = false
  expect main() == 1 and Log.lines.any(line => line.contains("can't use the terminal"))
}

test "a catalog that's missing or damaged is reported" {
  Env.arguments = ["catalog.json"]
  expect main() == 1 and Log.lines.any(line => line.contains("no such file"))

  io.save("catalog.json", `{"archive": 1}`)
  expect main() == 1 and Log.lines.any(line => line.contains("archive"))
}

// Gives the archive a copy of the sample catalog, and an empty orders folder.
fn set_up() {
  run_as_written()
  io.save("catalog.json", sample_json)
  io.make_folders("orders")
}

// Runs the form on catalog.json until `reader` has finished with it.
fn at_terminal(reader: fn()) {
  Env.arguments = ["catalog.json"]
  _ = tasks.all(
    () => main(),
    () => {
      reader()
      _ = press("\x03")
    },
  )
}

// Types these keys, and returns the words on the screen, with single spaces and no borders.
fn press(keys: Str) -> Text {
  Stdin.after(1s, keys)
  _ = tasks.sleep(2s)
  var screen = tui.Pane.new(80, 24, 0)
  _ = screen.push(Stdout.out)
  screen.frame(0).text().replace("│", " ").words().list().join(" ")
}

// The keys that fill in the dialog about the visit.
fn visit_keys(ticket: Str, day: Str = "2030-03-04") -> Text { "\x15{ticket}\r\x15{day}\r" }

fn close_box_8() {
  items = `"items": [{"number": 1, "title": "Names", "box": "Box 8"}]`
  closed_file =
    `{"number": 13, "title": "Informants", "closed_until": "2070-01-01", ` + items + "},"
  file_8 = `{"number": 8, "title": "Street`
  edit_catalog(file_8, closed_file + file_8)
}

fn saved_slips() -> List<Text> {
  io
    .walk("orders", _ => true)
    .filter(entry => entry.name.ends_with("slips.txt"))
    .map(entry => io.read_text(entry.path))
}

test "a box that's closed while the reader is confirming isn't issued whole" {
  set_up()
  at_terminal(() => {
    _ = press("{visit_keys("R1")}aHO 45/8/1\rp")
    close_box_8()
    screen = press("y")
    expect saved_slips().is_empty()
    expect screen.contains("The catalog has changed") and screen.contains("Box 8, these items only")
    expect press("{each("", "\r")}py").contains("Order placed")
  })

  expect io.read_text("orders/2030-03-04/R1/1/slips.txt") == """
    09:45 round  Shelf A-9-2  Box 8
    Slip 1 of 1 for reader R1 on 2030-03-04
    DO NOT ISSUE THE BOX. Take out and issue only:
      HO 45/8/1  Memorial of the ratepayers

    """
}

test "nothing is placed until a missing or invalid catalog is mended" {
  set_up()
  at_terminal(() => {
    _ = press("{visit_keys("R1")}aHO 45/8/1\rp")
    if each(true, false) { io.save("catalog.json", "\{") } else { io.remove("catalog.json") }
    screen = press("y")
    expect saved_slips().is_empty()
    expect screen.contains("The catalog can't be used") and screen.contains("HO 45/8/1")

    io.save("catalog.json", sample_json)
    expect press("{each("", "\r")}py").contains("Order placed")
  })

  expect io.read_text("orders/2030-03-04/R1/1/slips.txt").contains("Issue the whole box")
}

test "entering a visit takes up the catalog afresh, or says why it can't" {
  set_up()
  at_terminal(() => {
    _ = press("{visit_keys("R1")}aHO 45/8/1\r")
    io.save("catalog.json", "\{")
    expect press("v\r\r").contains("The catalog can't be used")

    io.save("catalog.json", sample_json)
    close_box_8()
    expect press("\r2").contains("Box 8, these items only HO 45/8/1")
    expect press("py").contains("Order placed")
  })
}
