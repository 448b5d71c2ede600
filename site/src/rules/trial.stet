// A trial is everything that's saved: a list of varieties, and the field that they grow in.
import json { Json }
import unicode
import ./field { Field, Side, keeps_established }
import ./labels { Walk }
import ./plot { Entry, max_varieties }

pub type Name = Text where 1 <= it.char_count() <= 40
pub type Stock = Int where 1 <= it <= 900, "Enter a number from 1 to 900."

// `plants` is how many the breeder has, whether or not they're on the map. A standard is a known
// hop, which the others are judged against in every block.
pub data Variety { key entry: Entry, name: Name, plants: Stock, is_standard: Bool = false }

pub data Trial { name: Name, varieties: List<Variety>, field: Field, walk: Walk = Walk {} }
  where are_in_order(varieties) and lists_every_plant(varieties, field)

pub Trial is Json

fn are_in_order(varieties: [Variety]) -> Bool {
  for i in 1..varieties.size {
    if varieties[i - 1].entry >= varieties[i].entry { return false }
  }

  true
}

fn lists_every_plant(varieties: [Variety], field: Field) -> Bool {
  listed = Set.of(varieties.map(variety => variety.entry))
  field.plots.filter_map(plot => plot.entry()).all(entry => listed.has(entry))
}

pub type Refusal =
  | bad_name
  | name_taken(Text)
  | bad_stock(Text)
  | bad_columns
  | bad_line(Text)
  | too_many
  | established(Text)
  | cuts_established

pub fn Refusal.message(self) -> Text {
  match self {
    :bad_name => "A name needs 1 to 40 characters."
    :name_taken(name) => "There's already a variety called {name}."
    :bad_stock(name) => "{name} needs from 1 to 900 plants."
    :bad_columns => "Paste just two columns: each name, and then its number of plants."
    :bad_line(line) =>
      "“{line}” can't be read. A line should be a name, perhaps followed by a comma "
        + "and a whole number. The name can't have a comma, a semicolon or a double quote."
    :too_many => "A trial can have up to {max_varieties} varieties."
    :established(name) => "{name} has an established plant. Unmark that first."
    :cuts_established => "That would cut off an established plant."
  }
}

pub fn Trial.entries(self) -> List<Entry> {
  // The verdict counts pairs of these, so each listed variety has to be here just once.
  claim result.size == @varieties.size and result.all_distinct(entry => entry)
  claim every variety in @varieties { result.has(variety.entry) }
  claim every plot in @field.plots {
    if plot.plant is some(plant) { result.has(plant.entry) }
  }

  @varieties.map(variety => variety.entry)
}

pub fn Trial.standards(self) -> List<Entry> {
  claim every entry: Entry {
    result.has(entry)
      == any variety in @varieties { variety.entry == entry and variety.is_standard }
  }

  @varieties.filter(variety => variety.is_standard).map(variety => variety.entry)
}

pub fn Trial.variety(self, entry: Entry) -> Variety? {
  @varieties.first_where(variety => variety.entry == entry)
}

pub fn Trial.name_of(self, entry: Entry) -> Text {
  claim any variety in @varieties { variety.entry == entry and variety.name == result }

  @variety(entry)?.name else panic("no variety has this entry")
}

pub fn Trial.reshape(edit self, name: Name, rows: Side, columns: Side) {
  claim if fails {
    identical(self, old self)
  } else {
    (old @field).resized(rows, columns) == @field
  }

  claim fails == ((old @field).resized(rows, columns) is none)

  field = @field.resized(rows, columns) else fail Refusal.cuts_established
  self = Trial { ..self, name, field }
}

// Trims a typed name, and checks that no variety but `entry` has it.
fn Trial.free_name(self, typed: Str, entry: Entry) -> Name {
  name = Name.of(unicode.trim(typed)) else fail Refusal.bad_name
  for other in @varieties {
    if other.entry != entry and unicode.name_key(other.name) == unicode.name_key(name) {
      fail Refusal.name_taken(other.name)
    }
  }

  name
}

// A name that two varieties have. The type allows that, so that a trial which was saved with one
// still loads.
pub fn Trial.shared_name(self) -> Name? {
  claim (result is none) == @varieties.all_distinct(variety => unicode.name_key(variety.name))

  keys = @varieties.map(variety => unicode.name_key(variety.name))
  for later, key in keys {
    if keys[..later].find(key) is some(earlier) { return @varieties[earlier].name }
  }

  none
}

// The variety gets the lowest number that's free.
pub fn Trial.add_variety(edit self, name: Str, plants: Stock) {
  var at = 0
  while at < @varieties.size and @varieties[at].entry == at + 1 { at += 1 }
  entry = Entry.of(at + 1) else fail Refusal.too_many
  variety = Variety { entry, name: @free_name(name, entry), plants }
  @varieties.insert(at, variety)
}

// allow(slow-guard): One pass over the trial is cheap for an edit that's made by hand.
pub fn Trial.edit_variety(edit self, entry: Entry, name: Str, plants: Stock) {
  at = @entries().find(entry) else return
  @varieties[at] = Variety { ..@varieties[at], name: @free_name(name, entry), plants }
}

pub fn Trial.mark_standard(edit self, entry: Entry, is_standard: Bool) {
  at = @entries().find(entry) else return
  @varieties[at].is_standard = is_standard
}

// Its plots are left empty, and the other varieties keep their numbers.
pub fn Trial.remove_variety(edit self, entry: Entry) {
  claim keeps_established(old @field, @field)

  plots = @field.indexes_where(plot => plot.entry() == entry)
  if plots.any(at => @field.plots[at].is_established()) {
    fail Refusal.established(@name_of(entry))
  }

  for at in plots { @field.paint(at, :variety(none)) }
  @varieties.retain(variety => variety.entry != entry)
}
