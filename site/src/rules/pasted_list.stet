// Reads a list of varieties that's typed, or pasted from a spreadsheet.
import unicode
import ./trial { Refusal, Stock, Trial }

// `count` is the number of plants as it was written, and is empty if the line gives none.
type Line = variety(name: Str, count: Str) | bad_columns

// Adds a variety for each line, or none at all if one is refused. Every line is read before any is
// added, so a line of CSV is refused ahead of all other mistakes. Of those, the first is given.
pub fn add_list(edit trial: Trial, list: Str, usual_plants: Stock) {
  var extended = trial
  for line in read_lines(list) {
    :variety(name, count) = line else fail Refusal.bad_columns
    plants = if count.is_empty() { usual_plants } else { read_stock(count) }
    extended.add_variety(name, plants else fail Refusal.bad_stock(name))
  }

  trial = extended
}

fn read_lines(list: Str) -> List<Line> {
  var lines = List<Line>()
  for text in list.lines() {
    if text.is_blank() { continue }
    lines.push(if text.has('\t') { read_row(text) } else { read_plain_line(text) })
  }

  lines
}

// A row of a spreadsheet has tabs between its cells, so a comma in it is part of a cell.
fn read_row(text: Str) -> Line {
  (name, rest) = text.cut('\t')
  (count, extra) = (rest else "").cut('\t')
  if name.is_blank() or not (extra else "").is_blank() { return :bad_columns }
  :variety(name, unicode.trim(count))
}

// This is a name, perhaps followed by a comma and a whole number. Anything else after the comma,
// or a semicolon or a quote, may well be a CSV file's, and there's no telling what it means.
fn read_plain_line(text: Str) -> Line {
  (name, rest) = text.cut(',')
  count = unicode.trim(rest else "")
  is_csv = name.has(';') or name.has('"') or (not count.is_empty() and count.to_int() is none)
  if is_csv { fail Refusal.bad_line(unicode.trim(text)) }
  :variety(name, count)
}

fn read_stock(count: Str) -> Stock? { Stock.of(try count.to_int()) }
