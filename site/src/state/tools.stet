// Which tool is in hand, and the variety and the block that it paints.
import ../rules/plot { Block, Brush, Entry, Plot, max_blocks }
import ./saved

pub table Tool | label: Str  | hint: Str {
  look         | "Look"      | "Pick a plant or a name to see where that variety grows."
  plant        | "Plant"     | "Pick a variety, then click or drag over plots."
  clear        | "Clear"     | "Click or drag to take plants off the map."
  move         | "Move"      | "Drag a plant to another plot, or click one and then the other."
  establish    | "Establish" | "Mark the plants that are already rooted, or unmark them."
  block        | "Block"     | "Drag a rectangle over plots that have similar soil."
  wet          | "Wet"       | "Paint the ground that stays wet."
  dry          | "Dry"       | "Paint wet or unusable ground back to dry."
  unusable     | "Unusable"  | "Paint out tracks, trees and corners. They make edges."
}

pub var tool = Tool.look
pub var block: Block? = 0
var last_entry: Entry? = none

// The variety that was chosen may have been removed since.
pub live entry: Entry? = if @last_entry is some(it) and saved.survey.tallies.has(it) {
  it
} else {
  none
}

pub live used_blocks = Set.of(saved.trial.field.plots.filter_map(plot => plot.block))

pub live unused_block = Block.of(
  List.filled_by(max_blocks, it => it).find_where(it => not @used_blocks.has(it)) else max_blocks
)

pub fn choose_tool(chosen: Tool) {
  @tool = chosen
  @last_entry = if chosen == :plant { @entry else saved.trial.entries().first() } else { none }
}

pub fn choose_block(chosen: Block?) { @block = chosen }

// While looking, a second pick lets go of the variety. With any other tool, it's picked to plant.
pub fn choose_variety(chosen: Entry?) {
  if @tool == :look {
    @last_entry = if chosen == @entry { none } else { chosen }
  } else {
    @tool = :plant
    @last_entry = chosen
  }
}

// The brush for a stroke that starts on this plot, if the tool paints.
pub fn brush_from(start: Plot) -> Brush? {
  match @tool {
    :look | :move => none
    :plant => :variety(try @entry)
    :clear => :variety(none)
    :establish => :established(not start.is_established())
    :block => :block(@block)
    :wet => :ground(:wet)
    :dry => :ground(:dry)
    :unusable => :ground(:unusable)
  }
}
