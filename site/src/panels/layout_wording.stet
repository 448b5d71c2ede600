// How a fresh layout, or the lack of one, is put to the breeder.
import ../rules/figures { Figures }
import ../rules/fresh { max_draw }
import ../rules/obstacles { Obstacle }
import ../rules/plot { block_name }
import ../rules/preview { Preview }
import ../rules/reach { full_search_plots }
import ../rules/trial { Trial }

pub const bad_draw_note = "Enter a whole number from 1 to {max_draw}."

pub const too_large_note = "The page can't work in the background just now, so it can't lay out a "
  + "field of over {full_search_plots} usable plots. Reload it when you're online."

pub fn explain_obstacle(trial: Trial, obstacle: Obstacle) -> Text {
  match obstacle {
    :no_blocks => "A fresh layout plants only in blocks. Draw blocks with the Block tool first."
    :nothing_to_place(:established_and_standards) =>
      "There's nothing to place, since every plant is "
        + "established, or is a standard that's left where it is."
    :no_room(:established_and_standards) =>
      "There's no plot to use, since each one in a block has a "
        + "standard or an established plant, or would mix its block's wet and dry ground."
    :nothing_to_place(:established) =>
      "There's nothing to place, since you have no plant that isn't established."
    :no_room(:established) =>
      "Every plot in a block has an established plant, or would mix its block's wet and "
        + "dry ground. Draw more blocks, or larger ones."
    :mixed_by_standards(block) => "Leaving the standards would keep plants on both wet and dry "
      + "ground in block {block_name(block)}. Move a standard, redraw the block, or untick the box."
    :overplanted_standard(entry) => "{trial.name_of(entry)} has more plots than plants. "
      + "Clear its extra plots, correct its number of plants, or untick the box."
  }
}

// What a fresh layout would lose, against the map as it is now.
pub fn layout_warnings(now: Figures, after: Figures) -> List<Text> {
  if after.linked_pairs > now.linked_pairs and after.problems > now.problems {
    return ["This links more pairs than your map, but has more problems."]
  }

  var warnings = List<Text>()
  if after.linked_pairs < now.linked_pairs {
    warnings.push("This is worse than your map: it links fewer pairs.")
  }

  if after.problems > now.problems {
    warnings.push("This is worse than your map: it has more problems.")
  }

  warnings
}

pub fn left_in_place_note(preview: Preview) -> Text {
  preview.left_in_place.with_noun(
    "plant of a standard is left where it is.",
    "plants of standards are left where they are.",
  )
}

pub fn left_out_note(preview: Preview) -> Text {
  total = preview.left_out.sum(it => it.plants)
  names = preview.left_out.map(it => "{preview.start.name_of(it.entry)} ({it.plants})")
  "{total.with_noun("plant is", "plants are")} left out for lack of room: {names.join(", ")}."
}

pub fn passed_over_note(preview: Preview) -> Text {
  "{preview.passed_over.with_noun("plot is", "plots are")} passed over to keep blocks unmixed."
}

pub fn accepted_notice(preview: Preview) -> Text {
  match preview.staying {
    :established => "The trial is laid out by draw {preview.draw}."
    :established_and_standards =>
      "The trial is laid out by draw {preview.draw}, round its standards."
  }
}
