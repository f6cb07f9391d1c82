// These tests run the real main on a fake terminal. Time is simulated, so waiting takes no time.

with main

test "q quits, and the terminal is put back" {
  // If the q were lost, the program would rightly keep running.
  run_as_written()
  Stdin.after(1s, "R1\r\r")
  Stdin.after(2s, "q")
  expect main() == 0 and Terminal.mode is :normal
  expect Stdout.out.contains("Sample Record Office")
}

test "Ctrl-C isn't a success" {
  run_as_written()
  Stdin.after(1s, "\x03")
  expect main() == 130
}

test "the terminal is put back after SIGTERM" {
  run_as_written()  // If the signal were lost, the program would rightly keep running.
  Signals.after(1s, :term)
  _ = main()
  expect Terminal.mode is :normal and Signals.exit_signal == :term
}

test "it says so if there's no terminal" {
  Terminal.attached = false
  expect main() == 1 and Log.lines.any(line => line.contains("can't use the terminal"))
}

test "a catalog that's missing or damaged is reported" {
  io.remove("catalog.json")
  Env.arguments = ["catalog.json"]
  expect main() == 1 and Log.lines.any(line => line.contains("no such file"))

  io.save("catalog.json", `{"archive": 1}`)
  expect main() == 1 and Log.lines.any(line => line.contains("archive"))
}

test "the next reader doesn't inherit the requests of one who has ordered" {
  at_terminal(() => {
    expect press("{visit_keys("R1")}aHO 45/8/1\rpy").contains("Order placed")
    expect press("\rv{visit_keys("r1", "2030-03-05")}1").contains("HO 45/8/1 1 item coming")
    expect press("v{visit_keys("R2")}").contains("Nothing is on the form yet")

    screen = press("aADM 10/1\rv{visit_keys("R3")}")
    expect screen.contains("Reader R3") and screen.contains("ADM 10/1 3 items coming")
  })
}

test "the next reader's ticket replaces the last one's, unless they edit it or keep it" {
  at_terminal(() => {
    expect press("{visit_keys("R1")}aHO 45/8\rpy").contains("Order placed")
    expect press("\rv").contains("Reader's ticket > R1")
    screen = press("R2\r\r")
    expect screen.contains("Reader R2, visiting on 2030-03-04")
    expect screen.contains("Nothing is on the form yet")
    expect press("aHO 45/12\rpy").contains("Order placed")
    expect press("\rv\x7f5\r\r").contains("Reader R5, visiting on 2030-03-04")
    expect press("v\r\r").contains("Reader R5, visiting on 2030-03-04")
  })

  expect io.list_names("orders/2030-03-04") == ["R1", "R2"]
}
