// The map of the field, and its legend.
import ../rules/field { Field }
import ../rules/plot { Plant, Plot }
import ./geometry { map_height, map_width }
import ./layers { Blocks, PlotPicture, Plots, Rulers }

pub view FieldMap(field: Field) {
  live width = map_width(field)
  live height = map_height(field)

  <div class="meadow">
    <svg
      id="map"
      viewBox="0 0 {@width} {@height}"
      style.--width={@width}
      style.--height={@height}
      role="img"
      aria-label="Field map"
    >
      <Rulers field={field}/>
      <Plots field={field}/>
      <Blocks field={field}/>
    </svg>
  </div>
}

pub view Legend() {
  <ul class="legend" aria-label="Legend">
    <Key plot={Plot { block: 1, plant: Plant { entry: 1 } }} meaning="To plant"/>
    <Key
      plot={Plot { block: 1, plant: Plant { entry: 1, is_established: true } }}
      meaning="Established"
    />
    <Key plot={Plot { block: 1, ground: :wet }} meaning="Wet ground"/>
    <Key plot={Plot {}} meaning="In no block"/>
    <Key plot={Plot { ground: :unusable }} meaning="Unusable"/>
  </ul>
}

view Key(plot: Plot, meaning: Str) {
  <li><svg viewBox="-20 -20 40 40" aria-hidden="true"><PlotPicture plot={plot}/></svg>{meaning}</li>
}
