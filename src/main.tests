// These tests run the real main on a fake terminal. Time is simulated, so waiting takes no time.
import ./fixtures { close_box_8, edit_catalog, sample_json }
import ./orders { order_count, save_old_slip }

with main

test "q quits, and the terminal is put back" {
  // If the q were lost, the program would rightly keep running.
  run_as_written()
  Stdin.after(1s, "R1\r\r")
  Stdin.after(2s, "q")
  expect main() == 0 and Terminal.mode is :normal
  expect Stdout.out.contains("Sample Record Office")
}

test "Ctrl-C isn't a success" {
  run_as_written()
  Stdin.after(1s, "\x03")
  expect main() == 130
}

test "the terminal is put back after SIGTERM" {
  run_as_written()  // If the signal were lost, the program would rightly keep running.
  Signals.after(1s, :term)
  _ = main()
  expect Terminal.mode is :normal and Signals.exit_signal == :term
}

test "it says so if there's no terminal" {
  Terminal.attached = false
  expect main() == 1 and Log.lines.any(line => line.contains("can't use the terminal"))
}

test "a catalog that's missing or damaged is reported" {
  io.remove("catalog.json")
  Env.arguments = ["catalog.json"]
  expect main() == 1 and Log.lines.any(line => line.contains("no such file"))

  io.save("catalog.json", `{"archive": 1}`)
  expect main() == 1 and Log.lines.any(line => line.contains("archive"))
}

test "a box that's closed while the reader is confirming isn't issued whole" {
  at_terminal(() => {
    _ = press("{visit_keys("R1")}aHO 45/8/1\rp")
    close_box_8()
    screen = press("y")
    expect order_count() == 0
    expect screen.contains("The catalog has changed") and screen.contains("Box 8, these items only")
    if each(false, true) { _ = press("\x1b") }
    expect press("py").contains("Order placed")
  })

  expect io.read_text("orders/2030-03-04/R1/1/slips.txt") == """
    09:45 round  Shelf A-9-2  Box 8
    Slip 1 of 1 for reader R1 on 2030-03-04
    DO NOT ISSUE THE BOX. Take out and issue only:
      HO 45/8/1  Memorial of the ratepayers

    """
}

test "nothing is placed until a missing or invalid catalog is mended" {
  at_terminal(() => {
    _ = press("{visit_keys("R1")}aHO 45/8/1\rp")
    if each(true, false) { io.save("catalog.json", "\{") } else { io.remove("catalog.json") }
    screen = press("y")
    expect order_count() == 0
    expect screen.contains("The catalog can't be used") and screen.contains("HO 45/8/1")

    io.save("catalog.json", sample_json)
    if each(false, true) { _ = press("\x1b") }
    expect press("py").contains("Order placed")
  })

  expect io.read_text("orders/2030-03-04/R1/1/slips.txt").contains("Issue the whole box")
}

test "entering a visit takes up the catalog afresh, or says why it can't" {
  at_terminal(() => {
    _ = press("{visit_keys("R1")}aHO 45/8/1\r")
    io.save("catalog.json", "\{")
    expect press("v\r\r").contains("The catalog can't be used")

    io.save("catalog.json", sample_json)
    close_box_8()
    expect press("\r2").contains("Box 8, these items only HO 45/8/1")
    expect press("py").contains("Order placed")
  })
}

test "the next reader doesn't inherit the requests of one who has ordered" {
  at_terminal(() => {
    expect press("{visit_keys("R1")}aHO 45/8/1\rpy").contains("Order placed")
    expect press("\rv{visit_keys("r1", "2030-03-05")}1").contains("HO 45/8/1 1 item coming")
    expect press("v{visit_keys("R2")}").contains("Nothing is on the form yet")

    screen = press("aADM 10/1\rv{visit_keys("R3")}")
    expect screen.contains("Reader R3") and screen.contains("ADM 10/1 3 items coming")
  })
}

test "the next reader's ticket replaces the last one's, unless they edit it or keep it" {
  at_terminal(() => {
    expect press("{visit_keys("R1")}aHO 45/8\rpy").contains("Order placed")
    expect press("\rv").contains("Reader's ticket > R1")
    screen = press("R2\r\r")
    expect screen.contains("Reader R2, visiting on 2030-03-04")
    expect screen.contains("Nothing is on the form yet")
    expect press("aHO 45/12\rpy").contains("Order placed")
    expect press("\rv\x7f5\r\r").contains("Reader R5, visiting on 2030-03-04")
    expect press("v\r\r").contains("Reader R5, visiting on 2030-03-04")
  })

  expect io.list_names("orders/2030-03-04") == ["R1", "R2"]
}

test "a change to the catalog is still reported after y and Enter, until Esc" {
  at_terminal(() => {
    _ = press("{visit_keys("R1")}aHO 45/8\rp")
    edit_catalog("Saltmarsh viaduct", "Saltmarsh bridge")
    screen = press("y\r")
    expect screen.contains("Not placed") and screen.contains("The catalog has changed")
    expect not press("\x1b").contains("Not placed")
    expect press("1").contains("HO 45/8 3 items coming") and order_count() == 0
  })
}

test "a closed file can't hide from its box under another spelling" {
  (usual, other) = each(
    ("H.O. Box 11", "HO Box 11"),
    ("Children's Box 11", "Childrens Box 11"),
    ("Strong room 11", "Strongroom 11"),
    ("DİZİ 11", "Dizi 11"),
    ("GROẞ 11", "Groß 11"),
  )

  edit_catalog("Box 11", usual)
  edit_catalog(`"Box 12": `, "\"{other}\": \"A-10-1\", \"Box 12\": ")
  for title in ["payments", "Correspondence"] {
    edit_catalog("{title}\", \"box\": \"{usual}", "{title}\", \"box\": \"{other}")
  }

  Terminal.attached = false
  printed = run_with(["catalog.json"])
  expect printed.exit_code == 1 and printed.out == ""
  expect printed.errors is [line] and line.contains("{other} is listed twice")
}

test "a box that loses its full stops is still the box on the slip" {
  edit_catalog("Box 12", "H.O. Box 12")
  place_order("R1", ["HO 45/12/1"])
  edit_catalog("H.O. Box 12", "HO Box 12")
  expect list_recalls() == nothing_to_recall
  at_terminal(() => {
    expect press("{visit_keys("R1")}aHO 45/12/2\r").contains("accounts HO Box 12 09:45")
    expect press("p").contains("There's nothing new to fetch")
  })

  expect run_return("ho box 12", "R1")
    == Printed { exit_code: 0, out: "H.O. Box 12 returned by R1.\n" }
  expect run_undo("HOBOX12", "R1").out == "Return of H.O. Box 12 by R1 undone.\n"
}

test "punctuation between digits still parts two numbers" {
  edit_catalog("Box 31", "Box 1-2")
  place_order("R1", ["RAIL 2/1/1", "HO 45/12"])
  expect list_fetches().out == """
    2030-03-04  09:45  2 boxes
    A-10-2  Box 12
      R1  whole box
    C-4-1  Box 1-2
      R1  whole box

    """
}

test "a saved slip for a closed file's whole box is recalled, even beside one that's right" {
  edit_catalog("Box 11", "HO Box 11")
  save_old_slip("R1", 1, "H.O. Box 11", is_whole: true, "HO 45/10/1")
  save_old_slip("R1", 2, "HO Box 11", is_whole: false, "HO 45/10/2")
  expect list_recalls().out == "2030-03-04  09:45  H.O. Box 11  reader R1  order 1  closed\n"
  expect list_fetches().out == """
    2030-03-04  09:45  1 box
    A-10-1  HO Box 11
      R1  DO NOT ISSUE, recalled
      R1  only HO 45/10/2

    """

  at_terminal(() => {
    screen = press("{visit_keys("R1")}aHO 45/10/2\r2")
    expect screen.contains("HO Box 11, ask staff") and screen.count("HO 45/10/2") == 1
  })

  return_all(["HO Box 11"], "R1")
  expect list_fetches() == nothing_to_fetch
}
