import ../rules/plot { Plant, Plot }
import ./layers { PlotPicture }

pub view Legend() {
  <ul class="legend" aria-label="Legend">
    <Key plot={Plot { block: 1, plant: Plant { entry: 1 } }} meaning="To plant"/>
    <Key
      plot={Plot { block: 1, plant: Plant { entry: 1, is_established: true } }}
      meaning="Established"
    />
    <Key plot={Plot { block: 1, plant: Plant { entry: 1 } }} meaning="Standard" is_standard={true}/>
    <Key plot={Plot { block: 1, ground: :wet }} meaning="Wet ground"/>
    <Key plot={Plot {}} meaning="In no block"/>
    <Key plot={Plot { ground: :unusable }} meaning="Unusable"/>
  </ul>
}

view Key(plot: Plot, meaning: Str, is_standard: Bool = false) {
  <li>
    <svg viewBox="-20 -20 40 40" aria-hidden="true">
      <PlotPicture plot={plot} is_standard={is_standard}/>
    </svg>
    {meaning}
  </li>
}
