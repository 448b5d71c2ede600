// The labels in words: as stakes to print, and as CSV for a spreadsheet or a label printer.
import csv
import ./field { Field }
import ./labels { Label, labels_for }
import ./plot { Entry, Plot, block_name }
import ./trial { Trial }

// All that's printed on one label.
pub data Stake { key at: Int, entry: Entry, name: Text, block: Text, address: Text, number: Text }

pub fn stakes_for(trial: Trial) -> List<Stake> {
  spec field = trial.field

  // A planted plot's address is printed exactly once, and no other plot's is.
  claim every at, plot in field.plots {
    result.count(stake => stake.address == field.address(at)) == labels_due(plot)
  }

  // Each stake names the variety that grows at its address.
  claim every stake in result {
    field.plots.get(stake.at)?.plant?.entry == stake.entry
      and stake.address == field.address(stake.at)
      and stake.name == trial.name_of(stake.entry)
  }

  labels = labels_for(trial.field, trial.walk)
  var stakes = List<Stake>()
  for done, label in labels {
    invariant stakes.size == done and every i, stake in stakes {
      stake.at == labels[i].at
        and stake.entry == labels[i].plant.entry
        and stake.address == field.address(stake.at)
        and stake.name == trial.name_of(stake.entry)
    }

    invariant every at in 0..field.plots.size {
      stakes.count(stake => stake.address == field.address(at))
        == labels[..done].count(it => it.at == at)
    }

    stakes.push(Stake {
      at: label.at,
      entry: label.plant.entry,
      name: trial.name_of(label.plant.entry),
      block: if label.block is some(it) { "Block {block_name(it)}" } else { "No block" },
      address: trial.field.address(label.at),
      number: "Stake {done + 1} of {labels.size}",
    })
  }

  stakes
}

spec fn labels_due(plot: Plot) -> Int {
  if plot.plant is none { 0 } else { 1 }
}

const headings: List<Text> = [
  "Stake", "Entry", "Variety", "Row", "Plot", "Block", "Ground", "Established",
]

// Excel needs this mark to read accents.
const byte_order_mark = "\u{feff}"

pub fn csv_for_spreadsheet(trial: Trial) -> Text {
  // The file reads back as just these rows, whatever commas, quotes or line breaks a name has.
  claim result.starts_with(byte_order_mark)
    and csv.is_written_table(
      result[byte_order_mark.size..],
      [headings] + label_rows(trial),
      ',',
      true,
    )

  byte_order_mark + written([headings] + label_rows(trial), is_guarded: true)
}

fn written(rows: [List<Text>], is_guarded: Bool) -> Text {
  proved require every row in rows { row.size > 0 }
  claim csv.is_written_table(result, rows, ',', is_guarded)

  var writer = if is_guarded {
    // A breeder's name for a seedling, such as 12-04, mustn't be read as a date.
    csv.Writer.for_people(',', columns: [:general, :general, :words])
  } else {
    csv.Writer.for_programs(',')
  }

  for done, row in rows {
    spec earlier = writer.pending_text()
    writer.write_row(row)
    proof csv.written_table_grows(writer.pending_text(), earlier, rows, done, writer)
  }

  writer.take_text()
}

pub fn csv_for_printer(trial: Trial) -> Text { byte_order_mark + printer_lines(trial).join("") }

fn printer_lines(trial: Trial) -> List<Text> {
  spec rows = [headings] + label_rows(trial)

  // Each row has a line that reads back as it. Only a formula has a guard to take off first.
  claim result.size == rows.size and every i, row in rows {
    csv.is_written_table(result[i], [row], ',', could_run_as_formula(row[2]))
  }

  all_rows = [headings] + label_rows(trial)
  all_rows.map(row => written([row], is_guarded: could_run_as_formula(row[2])))
}

// The writer knows, and marks such a name with a '. It also doubles the ' of a name such as '07,
// which is no formula, so those are hidden from it.
fn could_run_as_formula(name: Str) -> Bool {
  var writer = csv.Writer.for_people(',')
  writer.write_row([name.replace("'", "x")])
  writer.take_text().contains("'")
}

// The row's Row and Plot cells lead to this plot.
spec fn leads_to(row: [Text], field: Field, at: Int) -> Bool {
  row.size == 8 and row[3] == "{at / field.columns + 1}" and row[4] == "{at % field.columns + 1}"
}

// Its Entry and Variety cells name the plant in the plot that it leads to.
spec fn names_its_plant(row: [Text], trial: Trial) -> Bool {
  opaque
  any at, plot in trial.field.plots {
    leads_to(row, trial.field, at)
      and plot.plant is some(plant)
      and row[1] == "{plant.entry}"
      and row[2] == trial.name_of(plant.entry)
  }
}

fn label_rows(trial: Trial) -> List<List<Text>> {
  claim every at, plot in trial.field.plots {
    result.count(row => leads_to(row, trial.field, at)) == labels_due(plot)
  }

  claim every row in result { names_its_plant(row, trial) }

  labels = labels_for(trial.field, trial.walk)
  var rows = List<List<Text>>()
  for done, label in labels { rows.push(row_for(trial, label, done + 1)) }

  rows
}

fn row_for(trial: Trial, label: Label, number: Int) -> List<Text> {
  proved require trial.field.plots.get(label.at)?.plant == label.plant
  claim every at in 0..trial.field.plots.size {
    leads_to(result, trial.field, at) == (at == label.at)
  }

  claim names_its_plant(result, trial)

  field = trial.field
  [
    "{number}",
    "{label.plant.entry}",
    trial.name_of(label.plant.entry),
    "{field.row_of(label.at) + 1}",
    "{field.column_of(label.at) + 1}",
    label.block.map(block => block_name(block)) else "",
    field.plots[label.at].ground.name,
    if label.plant.is_established { "yes" } else { "no" },
  ]
}
