// How each problem is put to the breeder.
import ../rules/findings { Finding }
import ../rules/plot { Block, Entry, block_name }
import ../rules/trial { Trial }

const names_in_explanation = 8
const names_in_headline = 3

// Gives "Avocet, Bittern and Chough". A long list ends with how many more there are.
pub fn listing(trial: Trial, entries: [Entry], most_names: Size = names_in_explanation) -> Text {
  in_words(entries.map(entry => trial.name_of(entry)), most_names)
}

fn in_words(all_names: [Text], most_names: Size) -> Text {
  var names: List<Text> = all_names
  if names.size > most_names {
    names.truncate(most_names - 1)
    names.push("{all_names.size - names.size} more")
  }

  last = names.pop() else return ""
  if names.is_empty() { last } else { "{names.join(", ")} and {last}" }
}

// Gives "Avocet is" or "Avocet, Bittern and 5 more are".
fn subject(trial: Trial, entries: [Entry]) -> Text {
  names = listing(trial, entries, most_names: names_in_headline)
  if entries.size == 1 { "{names} is" } else { "{names} are" }
}

pub fn headline(trial: Trial, finding: Finding) -> Text {
  match finding.problem {
    :unplanted(entries) => "{subject(trial, entries)} not on the map"
    :cut_off(entries) => "{subject(trial, entries)} cut off from the rest"
    :unblocked => "{finding.plots.size.with_noun("plant is", "plants are")} in no block"
    :mixed_block(block) => "Block {block_name(block)} mixes wet and dry ground"
    :missing_standard(entry) => "{trial.name_of(entry)} is missing from "
      + blocks_of(trial, finding).size.with_noun("block", "blocks")
    :crowded(entry, :wet) => "{trial.name_of(entry)} is crowded onto wet ground"
    :crowded(entry, :edge) => "{trial.name_of(entry)} is crowded onto the edge"
    :same_neighbor(a, b) => "{trial.name_of(a)} is always beside {trial.name_of(b)}"
    :overplanted(entry) => "{trial.name_of(entry)} has more plots than plants"
  }
}

pub fn explanation(trial: Trial, finding: Finding) -> Text {
  match finding.problem {
    :unplanted(entries) => "No plot has been given to {listing(trial, entries)}."
    :cut_off(entries) => "No other variety shares a block with {listing(trial, entries)}. "
      + "A difference from the rest could be the hop, or it could be the soil."
    :unblocked => "A plant outside the blocks can't be used to compare varieties."
    :mixed_block(_) => explain_mixed_block(trial, finding)
    :missing_standard(entry) => explain_missing_standard(trial, entry, finding)
    :crowded(entry, :wet) => "Wet ground has {share_of(trial, entry, finding)}. "
      + "A poor crop could be down to wet roots."
    :crowded(entry, :edge) => "The edge has {share_of(trial, entry, finding)}. "
      + "Bines there get more light and more wind than the others."
    :same_neighbor(a, b) => "Every plot of {trial.name_of(a)} touches one of {trial.name_of(b)}, "
      + "so shade or mildew from that neighbor would look like a fault of the variety."
    :overplanted(entry) => "It's in {finding.plots.size} plots, "
      + "but you have {(trial.variety(entry)?.plants else 0).with_noun("plant", "plants")}."
  }
}

fn share_of(trial: Trial, entry: Entry, finding: Finding) -> Text {
  plots = trial.field.plot_count(entry)
  if plots == 1 { "its only plot" } else { "{finding.plots.size} of its {plots} plots" }
}

fn blocks_of(trial: Trial, finding: Finding) -> List<Block> {
  finding.plots
    .filter_map(at => trial.field.plots[at].block)
    .group_by(block => block)
    .keys()
    .sorted()
}

fn explain_missing_standard(trial: Trial, entry: Entry, finding: Finding) -> Text {
  names = blocks_of(trial, finding).map(block => block_name(block))
  "The plants in {if names.size == 1 { "block" } else { "blocks" }} "
    + "{in_words(names, names_in_explanation)} have no {trial.name_of(entry)} to be judged against."
}

fn explain_mixed_block(trial: Trial, finding: Finding) -> Text {
  wet = finding.plots.count(at => trial.field.plots[at].ground == :wet)
  "Wet ground has {wet} of its {finding.plots.size} plants, yet a block is treated as one soil. "
    + "Redraw it with the Block tool."
}
