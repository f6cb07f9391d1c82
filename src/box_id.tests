// A box is one box however its label is spelled. catalog.tests compares random labels.
import ./fixtures { edit_catalog }
import ./main {
  Printed, at_terminal, list_fetches, list_recalls, nothing_to_fetch, nothing_to_recall,
  place_order, press, return_all, run_return, run_undo, run_with, visit_keys,
}
import ./orders { save_old_slip }
import ./view { Desk, row_with }

with main

test "a closed file can't hide from its box under another spelling" {
  (usual, other) = each(
    ("H.O. Box 11", "HO Box 11"),
    ("Children's Box 11", "Childrens Box 11"),
    ("Strong room 11", "Strongroom 11"),
    ("DİZİ 11", "Dizi 11"),
    ("GROẞ 11", "Groß 11"),
  )

  edit_catalog("Box 11", usual)
  edit_catalog(`"Box 12": `, "\"{other}\": \"A-10-1\", \"Box 12\": ")
  for title in ["payments", "Correspondence"] {
    edit_catalog("{title}\", \"box\": \"{usual}", "{title}\", \"box\": \"{other}")
  }

  Terminal.attached = false
  printed = run_with(["catalog.json"])
  expect printed.exit_code == 1 and printed.out == ""
  expect printed.errors is [line] and line.contains("{other} is listed twice")
}

test "a box that loses its full stops is still the box on the slip" {
  edit_catalog("Box 12", "H.O. Box 12")
  place_order("R1", ["HO 45/12/1"])
  edit_catalog("H.O. Box 12", "HO Box 12")
  expect list_recalls() == nothing_to_recall
  at_terminal(() => {
    expect press("{visit_keys("R1")}aHO 45/12/2\r").contains("accounts HO Box 12 09:45")
    expect press("p").contains("There's nothing new to fetch")
  })

  expect run_return("ho box 12", "R1")
    == Printed { exit_code: 0, out: "H.O. Box 12 returned by R1.\n" }
  expect run_undo("HOBOX12", "R1").out == "Return of H.O. Box 12 by R1 undone.\n"
}

test "punctuation between digits still parts two numbers" {
  edit_catalog("Box 31", "Box 1-2")
  place_order("R1", ["RAIL 2/1/1", "HO 45/12"])
  expect list_fetches().out == """
    2030-03-04  09:45  2 boxes
    A-10-2  Box 12
      R1  whole box
    C-4-1  Box 1-2
      R1  whole box

    """
}

test "a saved slip for a closed file's whole box is recalled, even beside one that's right" {
  edit_catalog("Box 11", "HO Box 11")
  save_old_slip("R1", 1, "H.O. Box 11", is_whole: true, "HO 45/10/1")
  save_old_slip("R1", 2, "HO Box 11", is_whole: false, "HO 45/10/2")
  expect list_recalls().out == "2030-03-04  09:45  H.O. Box 11  reader R1  order 1  closed\n"
  expect list_fetches().out == """
    2030-03-04  09:45  1 box
    A-10-1  HO Box 11
      R1  DO NOT ISSUE, recalled
      R1  only HO 45/10/2

    """

  at_terminal(() => {
    screen = press("{visit_keys("R1")}aHO 45/10/2\r2")
    expect screen.contains("HO Box 11, ask staff") and screen.count("HO 45/10/2") == 1
  })

  return_all(["HO Box 11"], "R1")
  expect list_fetches() == nothing_to_fetch
}

test "a box isn't fetched again when the catalog spells it another way" {
  var desk = Desk.new()
  expect desk.press("aHO 45/8/1\rpy").contains("Order placed")

  edit_catalog(`"Box 8"`, `"BOX 08"`)
  var later = Desk.new()
  expect later.press("aHO 45/8\rp").contains("nothing new to fetch")
  expect row_with(later.press("\r2"), "BOX 08") == "BOX 08, whole box"
}
