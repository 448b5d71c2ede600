// The labels as a spreadsheet, for a label printer or a field book.
import csv
import ./labels { labels_for }
import ./plot { block_name }
import ./trial { Trial }

pub fn labels_as_csv(trial: Trial) -> Text {
  field = trial.field

  // A breeder's name for a seedling, such as 12-04, mustn't be read as a date.
  var writer = csv.Writer.for_people(',', columns: [:general, :general, :words])
  writer.write_row(["Stake", "Entry", "Variety", "Row", "Plot", "Block", "Ground", "Established"])
  for i, label in labels_for(field, trial.walk) {
    writer.write_row([
      "{i + 1}",
      "{label.plant.entry}",
      trial.name_of(label.plant.entry),
      "{field.row_of(label.at) + 1}",
      "{field.column_of(label.at) + 1}",
      label.block.map(block => block_name(block)) else "",
      field.plots[label.at].ground.name,
      if label.plant.is_established { "yes" } else { "no" },
    ])
  }

  // Excel needs this mark to read accents.
  "\u{feff}{writer.take_text()}"
}
