// Things that are drawn over the field, to point something out.
import ../rules/field { Field }
import ./geometry { bow, center, outline, patches, ring, stake_point }

pub type Tone = trouble | chosen | cursor

pub view Outline(field: Field, plots: [Int], tone: Tone) {
  live path = outline(field, plots)

  <g class="outline outline-{tone.name}">
    <path class="casing" d={@path}/>
    <path class="line" d={@path}/>
  </g>
}

// Fades all the other plots.
pub view Spotlight(field: Field, plots: [Int]) {
  live others =
    field.indexes_where(plot => plot.ground != :unusable).filter(at => not plots.has(at))

  <path class="veil" d={patches(field, @others)}/>
}

// A ring round each of two plots, and a bowed line between them.
pub view Tie(field: Field, from: Int, to: Int) {
  live path = ring(center(field, from))
    + ring(center(field, to))
    + bow(center(field, from), center(field, to))

  <g class="tie">
    <path class="casing" d={@path}/>
    <path class="line" d={@path}/>
  </g>
}

// The walk from stake to stake, with a disk where it starts.
pub view Route(field: Field, stops: [Int]) {
  points = stops.map(at => stake_point(field, at))
  start = points.first() else return
  legs = points[1..].map(point => "H{point.x}V{point.y}")
  dots = points.map(point => "M{point.x} {point.y}h0")

  <g class="route">
    <path class="line" d="M{start.x} {start.y}{legs.join("")}"/>
    <path class="stops" d={dots.join("")}/>
    <circle cx={start.x} cy={start.y} r="6"/>
  </g>
}
