// Things that are drawn over the field, to point something out.
import ../rules/field { Field }
import ./geometry { bow, center, outline, patches, ring }

pub type Tone = trouble | chosen | cursor

pub view Outline(field: Field, plots: [Int], tone: Tone) {
  live path = outline(field, plots)

  <g class="outline outline-{tone.name}">
    <path class="casing" d={@path}/>
    <path class="line" d={@path}/>
  </g>
}

// Fades all the other plots.
pub view Spotlight(field: Field, plots: [Int]) {
  live others =
    field.indexes_where(plot => plot.ground != :unusable).filter(at => not plots.has(at))

  <path class="veil" d={patches(field, @others)}/>
}

// A ring round each of two plots, and a bowed line between them.
pub view Tie(field: Field, from: Int, to: Int) {
  live path = ring(center(field, from))
    + ring(center(field, to))
    + bow(center(field, from), center(field, to))

  <g class="tie">
    <path class="casing" d={@path}/>
    <path class="line" d={@path}/>
  </g>
}
