import ./map/geometry { hue_of }
import ./rules/plot { Entry }

// A variety's number, in the color that it has on the map.
pub view EntryChip(entry: Entry) {
  <span class="entry-chip" style.--hue={hue_of(entry)}>"{entry}"</span>
}
