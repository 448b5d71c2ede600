// A suggested swap, in words.
import ../chip { EntryChip }
import ../rules/effects { Gain }
import ../rules/swaps { Suggestion }
import ../rules/trial { Trial }

// `trial` is as it stands just before the swap.
pub view SwapSummary(trial: Trial, suggestion: Suggestion) {
  <div class="swap">
    <SwapEnd trial={trial} at={suggestion.swap.from}/>
    <SwapEnd trial={trial} at={suggestion.swap.to}/>
    <p class="gains">{suggestion.gains.map(gain => describe(trial, gain)).join(" ")}</p>
  </div>
}

view SwapEnd(trial: Trial, at: Int) {
  <div class="swap-end">
    if trial.field.plots[at].entry() is some(entry) {
      <EntryChip entry={entry}/>
      <b>{trial.name_of(entry)}</b>
    } else {
      <b>"Empty plot"</b>
    }
    <small>{trial.field.address(at)}</small>
  </div>
}

fn describe(trial: Trial, gain: Gain) -> Text {
  match gain {
    :links(pairs) => "Links {pairs.with_noun("more pair", "more pairs")}."
    :into_block(entry) => "Brings {trial.name_of(entry)} into a block."
    :less_missing(entry) => "Leaves {trial.name_of(entry)} missing from fewer blocks."
    :less_crowded(entry, :wet) => "Moves {trial.name_of(entry)} off wet ground."
    :less_crowded(entry, :edge) => "Moves {trial.name_of(entry)} off the edge."
    :parted(a, b) => "Parts {trial.name_of(a)} from {trial.name_of(b)}."
    :half_parted(a, b) => "Gives {trial.name_of(a)} a plot away from {trial.name_of(b)}, "
      + "but {trial.name_of(b)} stays always beside {trial.name_of(a)}."
  }
}
