// How swaps and plans are put to the breeder.
import ../rules/effects { Gain }
import ../rules/figures { Figures }
import ../rules/linking { pair_count }
import ../rules/reach { Reach, full_search_plots }
import ../rules/trial { Trial }

pub const partial_search_note =
  "The search didn't try every swap, since this field has over {full_search_plots} usable plots."

pub fn no_swap_note(reach: Reach) -> Text {
  "No harmless swap was found. " + match reach {
    :full => "Try adding plants, or redrawing the blocks."
    :short => partial_search_note
  }
}

pub fn describe_gains(trial: Trial, gains: [Gain]) -> Text {
  gains.map(gain => describe(trial, gain)).join(" ")
}

fn describe(trial: Trial, gain: Gain) -> Text {
  match gain {
    :links(pairs) => "Links {pairs.with_noun("more pair", "more pairs")}."
    :into_block(entry) => "Brings {trial.name_of(entry)} into a block."
    :less_missing(entry) => "Leaves {trial.name_of(entry)} missing from fewer blocks."
    :less_crowded(entry, :wet) => "Moves {trial.name_of(entry)} off wet ground."
    :less_crowded(entry, :edge) => "Moves {trial.name_of(entry)} off the edge."
    :parted(a, b) => "Parts {trial.name_of(a)} from {trial.name_of(b)}."
    :half_parted(a, b) => "Gives {trial.name_of(a)} a plot away from {trial.name_of(b)}, "
      + "but {trial.name_of(b)} stays always beside {trial.name_of(a)}."
  }
}

pub fn plan_opening(step_count: Int) -> Text {
  if step_count == 0 {
    "No swap was found that helps without mixing a block or leaving a variety worse off."
  } else {
    "Every variety keeps its number of plots, and no established plant moves."
  }
}

pub fn plan_ending(trial: Trial, outcome: Figures) -> Text {
  all_pairs = pair_count(trial.varieties.size).with_noun("pair", "pairs")
  "That leaves {outcome.linked_pairs.with_commas()} of {all_pairs} linked, "
    + "and {outcome.problems.with_noun("problem", "problems")}."
}
