// A map that's only to look at.
import ../rules/trial { Trial }
import ./geometry { map_height, map_width }
import ./layers { Blocks, Plots, Rulers }

pub view StillMap(trial: Trial, label: Str) {
  field = trial.field

  <div class="still-map" tabindex="0" role="img" aria-label={label}>
    <svg
      viewBox="0 0 {map_width(field)} {map_height(field)}"
      style.--width={map_width(field)}
      style.--height={map_height(field)}
    >
      <Rulers field={field}/>
      <Plots field={field} standards={trial.standards()} has_ids={false}/>
      <Blocks field={field}></Blocks>
    </svg>
  </div>
}
