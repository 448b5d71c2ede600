// How many swaps a search tries.
import ./field { Field }

// A short search tries only the likeliest swaps, so it may miss one that would help.
pub type Reach = full | short

pub const full_search_plots = 200

// With no worker, the page is frozen while it searches, and on a large field that's too long.
pub fn reach_without_worker(field: Field) -> Reach {
  usable = field.plots.count(plot => plot.ground != :unusable)
  if usable <= full_search_plots { :full } else { :short }
}
