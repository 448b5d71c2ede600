import icons { Icon }
import ./map/geometry { hue_of }
import ./rules/plot { Entry }
import ./state/saved

// A variety's number, in the color that it has on the map. A standard's has a star.
pub view EntryChip(entry: Entry) {
  <span class="entry-chip" style.--hue={hue_of(entry)}>
    "{entry}"
    if saved.standards.has(entry) {
      <span class="star" role="img" aria-label="Standard"><Icon name={icons.star}/></span>
    }
  </span>
}
