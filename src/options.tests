// Which command lines are refused.
import ./fixtures { close_file }
import ./main {
  Printed, list_fetches, list_recalls, nothing_to_fetch, nothing_to_recall, place_order, run_with,
}
import ./orders { all_saved }

with main

// Each option that the help lists, with a good value if it takes one.
fn all_options() -> List<List<Text>> {
  Env.arguments = ["--help"]
  _ = cli.read<Options>("slips", prints_help: false) catch e {
    usages = e.help.map(line => "{line}").filter(line => line.starts_with("  --"))
    return usages.map(usage => usage[2..].cut_text("  ").0.words().map(word => example_of(word)))
  }

  panic("--help should stop the reading")
}

fn example_of(word: Str) -> Text {
  match word {
    "FOLDER" => "orders"
    "TIME" => "09:45"
    "BOX" => "Box 12"
    "TICKET" => "R1"
    "DATE" => "2030-03-04"
    else => if word.starts_with("--") { word } else { panic("{word} needs an example") }
  }
}

test "options that don't go together are refused" {
  words: List<Text> = each(
    ["--return", "Box 8"],
    ["--reader", "R1"],
    ["--round", "09:45"],
    ["--fetch", "--recalls"],
    ["--fetch", "--return", "Box 8", "--reader", "R1"],
    ["--date", "2030-03-04"],
    ["--recalls", "--date", "2030-03-04"],
    ["--recalls", "--return", "Box 8", "--reader", "R1"],
    ["--recalls", "--undo-return", "Box 8", "--reader", "R1"],
    ["--return", "Box 8", "--undo-return", "Box 8", "--reader", "R1"],
    ["--undo-return", "Box 8", "--reader", "R1", "--round", "09:45"],
  )

  printed = run_with(words + ["catalog.json"])
  expect printed.exit_code == 2 and printed.out == ""
}

test "real orders aren't judged by the sample if the catalog is left out" {
  place_order("R1", ["HO 45/12"])
  close_file(12)
  saved = all_saved()
  words: List<Text> = each(
    ["--recalls"],
    ["--fetch", "--date", "2030-03-04"],
    ["--return", "Box 12", "--reader", "R1", "--date", "2030-03-04"],
    ["--undo-return", "Box 12", "--reader", "R1", "--date", "2030-03-04"],
    [],
  )

  Stdin.after(1s, "\x03")
  printed = run_with(words + ["--orders", "orders"])
  expect printed.exit_code == 2 and printed.out == "" and all_saved() == saved
  expect printed.errors is [line] and line.contains("a catalog must be named")
  expect list_recalls()
    == Printed { exit_code: 1, out: "2030-03-04  09:45  Box 12  reader R1  order 1  closed\n" }
}

test "no choice of options does anything unless a catalog is named" {
  place_order("R1", ["HO 45/12"])
  options = all_options()
  expect options.size >= 8

  var choices: List<List<Text>> = [[]]
  for option in options { choices.append(choices.map(words => words + option)) }

  changes = Fs.changes_tried
  Terminal.attached = false
  for words in choices[1..] + [["--"]] {
    printed = run_with(words)
    expect printed.exit_code == 2 and printed.out == "" and Fs.changes_tried == changes
    expect printed.errors is [line] and line.contains("a catalog must be named")
  }
}

test "an option that's given twice is named, and isn't dropped" {
  place_order("R1", ["RAIL 2/1/1-3"])
  (option, words): (Str, List<Text>) = each(
    ("--return", ["--return", "Box 31", "--return", "Box 32", "--reader", "R1"]),
    ("--round", ["--fetch", "--round", "09:45", "--round", "11:15"]),
    ("--reader", ["--return", "Box 31", "--reader", "R1", "--reader", "R1"]),
  )

  printed = run_with(words + ["catalog.json", "--date", "2030-03-04"])
  expect printed.exit_code == 2 and printed.out == ""
  expect printed.errors is [line] and line.contains(option)
  expect list_fetches().out.starts_with("2030-03-04  09:45  3 boxes\n")
}

test "an option that takes no value may be repeated" {
  expect list_fetches(["--fetch"]) == nothing_to_fetch
  expect run_with(["catalog.json", "--recalls", "--recalls"]) == nothing_to_recall
}

test "no option that takes a value can be given twice, however it's written" {
  Terminal.attached = false
  for option in all_options() {
    [name, value] = option else continue
    for again in [option, ["{name}={value}"]] {
      printed = run_with(option + ["catalog.json"] + again)
      expect printed.exit_code == 2 and printed.out == ""
      expect printed.errors is [line] and line.contains("{name} was given twice")
    }
  }
}
