// How the program starts and ends.

with main

test "q quits, and the terminal is put back" {
  // If the q were lost, the program would rightly keep running.
  run_as_written()
  Stdin.after(1s, "R1\r\r")
  Stdin.after(2s, "q")
  expect main() == 0 and Terminal.mode is :normal
  expect Stdout.out.contains("Sample Record Office")
}

test "Ctrl-C isn't a success" {
  run_as_written()
  Stdin.after(1s, "\x03")
  expect main() == 130
}

test "the terminal is put back after SIGTERM" {
  run_as_written()  // If the signal were lost, the program would rightly keep running.
  Signals.after(1s, :term)
  _ = main()
  expect Terminal.mode is :normal and Signals.exit_signal == :term
}

test "it says so if there's no terminal" {
  Terminal.attached = false
  expect main() == 1 and Log.lines.any(line => line.contains("can't use the terminal"))
}

test "a catalog that's missing or damaged is reported" {
  io.remove("catalog.json")
  Env.arguments = ["catalog.json"]
  expect main() == 1 and Log.lines.any(line => line.contains("no such file"))

  io.save("catalog.json", `{"archive": 1}`)
  expect main() == 1 and Log.lines.any(line => line.contains("archive"))
}

test "the example in README.md runs as it's shown" {
  place_order("R1", ["HO 45/8", "HO 45/10-11"])
  expect list_fetches().out == """
    2030-03-04  09:45  2 boxes
    A-9-2  Box 8
      R1  whole box
    A-10-1  Box 11
      R1  only HO 45/10/1-2, HO 45/10/4

    """

  expect run_return("Box 8", "R1") == Printed { exit_code: 0, out: "Box 8 returned by R1.\n" }
}
