// Shows a suggested swap: its two plots, and what it gains.
import ../chip { EntryChip }
import ../rules/swaps { Suggestion }
import ../rules/trial { Trial }
import ./swap_wording { describe_gains }

// `trial` is as it stands just before the swap.
pub view SwapSummary(trial: Trial, suggestion: Suggestion) {
  <div class="swap">
    <SwapEnd trial={trial} at={suggestion.swap.from}/>
    <SwapEnd trial={trial} at={suggestion.swap.to}/>
    <p class="gains">{describe_gains(trial, suggestion.gains)}</p>
  </div>
}

view SwapEnd(trial: Trial, at: Int) {
  <div class="swap-end">
    if trial.field.plots[at].entry() is some(entry) {
      <EntryChip entry={entry}/>
      <b>{trial.name_of(entry)}</b>
    } else {
      <b>"Empty plot"</b>
    }
    <small>{trial.field.address(at)}</small>
  </div>
}
