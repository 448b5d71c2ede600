import json
import ./samples { listed, trial_of }

test "a pasted list may give each variety its own number of plants" {
  var trial = trial_of(["."])
  add_list(edit trial, " Wren \r\n\r\nTeal, 5\nW 12/4\t2\nEast, late\t\n2041\t", 3)
  expect listed(trial) == ["1 Wren ×3", "2 Teal ×5", "3 W 12/4 ×2", "4 East, late ×3", "5 2041 ×3"]
}

test "a spreadsheet's cells aren't run together, or cut in two" {
  var trial = trial_of(["."])
  expect add_list(edit trial, "Wren\t5\tearly", 3) fails :bad_columns
  expect add_list(edit trial, "Variety\tPlants\nWren\t5", 3) fails :bad_stock("Variety")
  expect add_list(edit trial, "\t5", 3) fails :bad_columns
  add_list(edit trial, "Cross 12,4\t\nWren\t5\u{a0}\nTeal,", 3)
  expect listed(trial) == ["1 Cross 12,4 ×3", "2 Wren ×5", "3 Teal ×3"]
}

test "a pasted row gives just the name and the number in its cells, or is refused" {
  name = each("Wren", "2041", "East, late", "Cross 12,4", "Žatec,", "")
  (count, plants) = each(("5", 5), ("900", 900), ("", 3), ("5.0", 0), ("1,200", 0), ("few", 0))
  (space, rest) = (each("", " ", "\u{a0}"), each("", "\t", "\tearly", "\t2"))
  row = "{space}{name}{space}\t{space}{count}{space}{rest}"

  var trial = trial_of(["."])
  if row.is_blank() {
    add_list(edit trial, row, 3)
    expect listed(trial) == []
  } else if name != "" and plants > 0 and rest.is_blank() {
    add_list(edit trial, row, 3)
    expect listed(trial) == ["1 {name} ×{plants}"]
  } else {
    expect add_list(edit trial, row, 3) fails _
  }
}

// Gives the refusal's words, or none if the list was added.
fn refusal_of(edit trial: Trial, list: Str) -> Text? {
  add_list(edit trial, list, 3) catch reason { return reason.message() }
  none
}

test "a line with no tab gives one plain name and its number, or else is quoted and refused" {
  pieces: List<Text> = ["", "Saaz", "5", ".", " ", ",", ";", `"`]
  for mix in 0..pieces.size.pow(4) {
    line = "W" + [1, 8, 64, 512].map(place => pieces[mix / place % 8]).join("")
    cells = line.split(',').list()
    count = (cells.get(1) else "").trim()
    is_plain = not line.has(';')
      and not line.has('"')
      and cells.size <= 2
      and count.bytes.all(it => it.is_digit())

    var trial = trial_of(["."])
    refusal = refusal_of(edit trial, "Fuggle,2\n{line}")
    if is_plain and (count.to_int() else 3) <= 900 {
      expect listed(trial) == ["1 Fuggle ×2", "2 {cells[0].trim()} ×{count.to_int() else 3}"]
    } else {
      expect listed(trial) == [] and refusal?.contains("“{line.trim()}”") == true
    }
  }
}

test "the first line that isn't plain is quoted, whatever else is wrong with the list" {
  var trial = trial_of(["1"])
  earlier = each("Wren", "V1", "Teal, 0", "Wren\t5\tearly", "East; late\t2")
  line = "Hallertauer Mittelfrüh seedling 24-1,5,wet"
  expect refusal_of(edit trial, "{earlier}\n{line}\nSaaz;4")?.contains("“{line}”") == true
}

test "of several mistakes, the first line's is given, and on one line the number's" {
  (list, message) = each(
    ("Wren\nWREN\nTeal, 0", "There's already a variety called Wren."),
    ("Wren\nWREN\nTeal\t5\tearly", "There's already a variety called Wren."),
    ("Teal, 0\nWren\nWREN", "Teal needs from 1 to 900 plants."),
    ("Wren\nWREN, 0", "WREN needs from 1 to 900 plants."),
  )

  var trial = trial_of(["."])
  expect refusal_of(edit trial, list) == message and listed(trial) == []
}

test "a number after a comma may have zeros or a sign before it, and isn't taken for CSV" {
  var trial = trial_of(["."])
  expect refusal_of(edit trial, "Teal,-3") == "Teal needs from 1 to 900 plants."
  add_list(edit trial, "Teal, 007", 3)
  expect listed(trial) == ["1 Teal ×7"]
}

test "a name may have a comma, a semicolon or a quote after a tab, by renaming, and in a file" {
  name = each("East, late", "Cascade;5", `"Saaz"`)
  var pasted = trial_of(["."]), renamed = trial_of(["1"])
  add_list(edit pasted, "{name}\t2", 3)
  renamed.edit_variety(1, name, 2)
  expect listed(pasted) == ["1 {name} ×2"] and listed(renamed) == listed(pasted)
  expect json.try_decode<Trial>(json.encode(renamed)) == renamed
}

test "a list with a mistake adds nothing" {
  var trial = trial_of(["1"])
  expect add_list(edit trial, "Wren\nWREN", 3) fails :name_taken("Wren")
  expect add_list(edit trial, "Wren\nTeal, 0", 3) fails :bad_stock("Teal")
  expect add_list(edit trial, "Wren\n, 4", 3) fails :bad_name
  expect add_list(edit trial, "x".repeat(41), 3) fails :bad_name
  expect add_list(edit trial, List.filled_by(200, i => "N{i}").join("\n"), 3) fails :too_many
  expect trial == trial_of(["1"])
}
