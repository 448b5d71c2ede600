// Things that are drawn over the field, to point something out.
import ../rules/field { Field }
import ./geometry { outline, patches }

pub type Tone = trouble | chosen | cursor

pub view Outline(field: Field, plots: [Int], tone: Tone) {
  live path = outline(field, plots)

  <g class="outline outline-{tone.name}">
    <path class="casing" d={@path}/>
    <path class="line" d={@path}/>
  </g>
}

// Fades all the other plots.
pub view Spotlight(field: Field, plots: [Int]) {
  live others =
    field.indexes_where(plot => plot.ground != :unusable).filter(at => not plots.has(at))

  <path class="veil" d={patches(field, @others)}/>
}
