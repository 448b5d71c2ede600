import ../chip { EntryChip }
import ../state/saved

// Paper has no toolbox to look a number up in, so a printed map lists the varieties.
pub view PrintedKey() {
  // Even an empty list could take a sheet.
  if saved.trial.varieties.is_empty() { return }
  <ul class="printed-key">
    for variety in saved.trial.varieties {
      <li><EntryChip entry={variety.entry}/>{variety.name}</li>
    }
  </ul>
}
