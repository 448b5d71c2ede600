// Fields that are written out in the source, for the example and the tests.
import ./field { Field }
import ./plot { Block, Entry, Plant, Plot }

// Reads a line for each row, and a word for each plot. In "~B12!", the plot is wet, it's in block
// B, it grows entry 12, and that plant is established. Each part may be left out. "." is a plot
// that has none of them, and "#" is unusable ground.
pub fn sketch(lines: [Str]) -> Field {
  plots = lines.flat_map(line => line.words().list().map(word => read_plot(word)))
  Field { rows: lines.size, columns: plots.size / lines.size, plots }
}

fn read_plot(word: Str) -> Plot {
  if word == "#" { return Plot { ground: :unusable } }

  var block: Block? = none, number = 0
  for byte in word.bytes {
    if byte is 'A'..='Z' { block = Int(byte - 'A') }
    if byte.to_digit(10) is some(digit) { number = number * 10 + digit }
  }

  plant = Entry.of(number).map(entry => Plant { entry, is_established: word.has('!') })
  Plot { ground: if word.has('~') { :wet } else { :dry }, block, plant }
}
