// The parts of the map that show what's in the field.
import ../rules/field { Field }
import ../rules/plot { Entry, Plant, Plot, block_name, max_blocks }
import ./geometry { center, hue_of, margin, middle_of, outline }

const cone_path = "M0-13C9-14 14-8 13 0C12 8 5 14 0 17C-5 14-12 8-13 0C-14-8-9-14 0-13Z"
const bracts_path = "M-11 5Q-6 11 0 9Q6 11 11 5M-5 13Q-1 13 0 9Q1 13 5 13M0-13Q0-16 3-17"
const ripples_path = "M-19-12q3-3 6 0t6 0M7-16q3-3 6 0t6 0M-19 16q3-3 6 0t6 0M7 13q3-3 6 0t6 0"
const star_path = "M12-19l2.1 4.5 4.9.6-3.6 3.4.9 4.9-4.3-2.4-4.3 2.4.9-4.9-3.6-3.4 4.9-.6z"
const tufts_path = "M-11-3l-2-5M-9-3v-7M-7-3l2-5M6 12l-2-5M8 12v-7M10 12l2-5"

pub view Rulers(field: Field) {
  <g class="rulers">
    for row in 0..field.rows {
      <text x={margin / 2} y={middle_of(row)}>"{row + 1}"</text>
    }
    for column in 0..field.columns {
      <text x={middle_of(column)} y={margin / 2}>"{column + 1}"</text>
    }
  </g>
}

// Only one map on the page can have the ids, by which the cursor scrolls to a plot.
pub view Plots(field: Field, standards: [Entry], has_ids: Bool = true) {
  for at, plot in field.plots key at {
    middle = center(field, at)
    id: HtmlName? = if has_ids { "plot-{at}" } else { none }
    <g class="plot" id={id} transform="translate({middle.x} {middle.y})">
      <PlotPicture plot={plot} is_standard={plot.entry() is some(it) and standards.has(it)}/>
    </g>
  }
}

// It's drawn round the origin.
pub view PlotPicture(plot: Plot, is_standard: Bool) {
  <rect
    class="ground ground-{plot.ground.name}"
    class.in-block={plot.block is not none}
    style.--hue={hue_of(plot.block else 0)}
    x="-20"
    y="-20"
    width="40"
    height="40"
  />
  if plot.ground == :wet { <path class="ripples" d={ripples_path}/> }
  if plot.ground == :unusable {
    <path class="tufts" d={tufts_path}/>
  } else if plot.plant is some(plant) {
    <Cone key={plant.entry} plant={plant}/>
    if is_standard { <path class="star" d={star_path}/> }
  } else {
    <circle class="hole" r="2.5"/>
  }
}

view Cone(plant: Plant) {
  <g class="cone" class.established={plant.is_established} style.--hue={hue_of(plant.entry)}>
    <path class="body" d={cone_path}/>
    <path class="bracts" d={bracts_path}/>
    <text y="-1" class.long={plant.entry > 99}>"{plant.entry}"</text>
  </g>
}

// The children are drawn over the borders and under the letters, so that nothing crosses a letter.
pub view Blocks(field: Field, children: view()) {
  live blocks =
    List.filled_by(max_blocks, block => field.indexes_where(plot => plot.block == block))

  for block, plots in @blocks key block {
    if not plots.is_empty() { <path class="block-border" d={outline(field, plots)}/> }
  }
  children()
  for block, plots in @blocks key block {
    middle = center(field, plots.first() else continue)
    <g class="block-tag" transform="translate({middle.x - 15} {middle.y - 15})">
      <rect x="-7" y="-6.5" width="14" height="13" rx="3"/>
      <text>{block_name(block)}</text>
    </g>
  }
}
