// One plot of the field, and what each brush does to it.
import json { Json }

pub const max_varieties = 200
pub const max_blocks = 52

// A variety's entry number, which stands for it on the map and on its stakes.
pub type Entry = Int where 1 <= it <= max_varieties

pub type Block = Int where 0 <= it < max_blocks

// Unusable ground, such as a track or a tree, is no part of the field.
pub type Ground = dry | wet | unusable

// An established plant is already rooted, so it has to stay where it is.
pub data Plant { entry: Entry, is_established: Bool = false }

pub data Plot { ground: Ground = :dry, block: Block? = none, plant: Plant? = none }
  where ground != :unusable or (block is none and plant is none)

pub Plot is Json

// A brush that holds none takes the plant or the block away.
pub type Brush = variety(Entry?) | ground(Ground) | block(Block?) | established(Bool)

// Blocks are lettered from A to Z, and then from AA.
pub fn block_name(block: Block) -> Text {
  letter = Char(u8(Int('A') + block % 26))
  if block < 26 { "{letter}" } else { "A{letter}" }
}

pub fn Plot.entry(self) -> Entry? {
  claim if @plant is some(plant) { result == plant.entry } else { result is none }

  @plant?.entry
}

pub fn Plot.is_planted(self) -> Bool { @plant is not none }

pub fn Plot.is_established(self) -> Bool {
  claim result == (@plant?.is_established == true)

  @plant is some(plant) and plant.is_established
}

// Whether a plant may be put in this plot or taken out of it.
pub fn Plot.is_free(self) -> Bool { @ground != :unusable and not @is_established() }

pub fn Plot.painted(self, brush: Brush) -> Plot {
  // An established plant is safe from every brush but the one that unmarks it.
  claim if @is_established() and brush != :established(false) { result.plant == @plant }

  match brush {
    :variety(entry) if @is_free() => Plot { ..self, plant: entry.map(it => Plant { entry: it }) }
    :ground(:unusable) => if @is_established() { self } else { Plot { ground: :unusable } }
    :ground(ground) => Plot { ..self, ground }
    :block(block) if @ground != :unusable => Plot { ..self, block }
    :established(is_established) if @plant is some(plant) => Plot {
      ..self,
      plant: Plant { ..plant, is_established },
    }
    else => self
  }
}
