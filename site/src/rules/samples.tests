import ./field { Field }
import ./sketch { sketch }
import ./trial { Trial, Variety }

// Lists the varieties that are in the field as V1, V2 and so on, with just enough plants of each.
pub fn trial_on(field: Field) -> Trial {
  var varieties = List<Variety>()
  for entry in 1..=200 {
    plants = field.plot_count(entry)
    if plants > 0 { varieties.push(Variety { entry, name: "V{entry}", plants }) }
  }

  Trial { name: "Test", varieties, field }
}

pub fn trial_of(lines: [Str]) -> Trial { trial_on(sketch(lines)) }
