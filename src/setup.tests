// The trial, and the orders folder that any other run has to find.
import io
import ./main { Printed, at_terminal, press, run_with, visit_keys }
import ./view { Desk }

with main

type FolderState = missing | a_file | present

test "only the trial makes its own orders folder, whatever the arguments" {
  io.remove("orders")
  catalog_words: List<Text> = if each(false, true) { ["catalog.json"] } else { [] }
  recalls_words: List<Text> = if each(false, true) { ["--recalls"] } else { [] }
  (folder, orders_words): (Text, List<Text>) =
    each(("orders", []), ("orders", ["--orders", "orders"]), ("office", ["--orders", "office"]))
  state = each(FolderState.all)
  if state is :a_file { io.save("./{folder}", "") }
  if state is :present { io.make_folders("./{folder}") }

  arguments = catalog_words + recalls_words + orders_words
  names = io.list_names(".")
  Stdin.after(1s, "{visit_keys("R1")}aHO 45/12\rpy")
  Stdin.after(2s, "\x03")
  printed = run_with(arguments)
  if arguments.is_empty() {
    expect io.exists("orders/2030-03-04/R1/1") == (state is not :a_file)
  } else if catalog_words.is_empty() {
    expect printed.exit_code == 2 and printed.out == "" and io.list_names(".") == names
    expect not io.exists("./{folder}/2030-03-04")
  } else if state is :present {
    expect printed.errors.is_empty() and io.list_names(".") == names
    expect io.exists("./{folder}/2030-03-04/R1/1") == recalls_words.is_empty()
  } else {
    expect io.list_names(".") == names
    expect printed.exit_code == 1 and printed.out == ""
    expect printed.errors is [line] and line.contains(folder)
  }
}

test "the trial ignores catalog.json, and saves where real orders go by default" {
  io.remove("orders")
  io.rename("catalog.json", "sample.json")
  io.save("catalog.json", "\{")
  at_terminal(() => {
    expect press("{visit_keys("R1")}aHO 45/8\rpy").contains("Order placed")
  }, arguments: [])

  expect run_with(["sample.json", "--fetch", "--date", "2030-03-04"])
    == Printed { exit_code: 0, out: "2030-03-04  09:45  1 box\nA-9-2  Box 8\n  R1  whole box\n" }
}

test "a mistyped orders folder is named, and isn't made" {
  Stdin.after(1s, "{visit_keys("R1")}aHO 45/12\rpy")
  Stdin.after(2s, "\x03")
  printed = run_with(["catalog.json", "--orders", "ordres"])
  expect not io.exists("ordres")
  expect printed.exit_code == 1 and printed.errors is [line] and line.contains("ordres")
  expect run_with(["catalog.json", "--orders", "ordres", "--recalls"]) == printed
  expect printed.out == ""
}

test "no staff command is a trial, so each needs the orders folder" {
  io.remove("orders")
  words: List<Text> = each(
    ["--fetch"],
    ["--return", "Box 8", "--reader", "R1"],
    ["--undo-return", "Box 8", "--reader", "R1"],
  )
  printed = run_with(words + ["catalog.json"])
  expect printed.exit_code == 1 and printed.out == "" and not io.exists("orders")
  expect printed.errors is [line] and line.contains("can't use the orders folder")
}

test "nothing is placed while the orders folder is away, and it isn't made again" {
  at_terminal(() => {
    _ = press("{visit_keys("R1")}aHO 45/8/1\rp")
    io.rename("orders", "moved")
    screen = press("y")
    expect not io.exists("orders")
    expect screen.contains("Not placed") and screen.contains("The order wasn't placed")
    _ = press("\x1b")
    expect press("v\r\r").contains("Your earlier orders can't be read")

    io.rename("moved", "orders")
    expect press("\rpy").contains("Order placed")
  })
}

test "an order isn't placed if the folder goes while it waits for another terminal" {
  var desk = Desk.new()
  screen = desk.press_while_busy("aHO 45/8\rpy", hour: 8, () => io.rename("orders", "moved"))
  expect screen.contains("The order wasn't placed") and not io.exists("orders")
  expect io.list_names("moved/2027-01-06/R1").is_empty()
}
