// The answer to the main question: can every variety be compared with every other?
import ../rules/linking { pair_count }
import ../state/saved

pub view Verdict() {
  live all_pairs = pair_count(saved.trial.varieties.size)
  live linked = saved.survey.comparable_pairs

  <div class="verdict" class.spoiled={@linked < @all_pairs} role="status">
    if @all_pairs == 0 {
      <h2>"Nothing to compare yet"</h2>
      <p>"Add at least two varieties, draw some blocks, and plant them."</p>
    } else {
      <h2>
        if @linked == @all_pairs {
          "Every variety can be compared"
        } else {
          "{(@all_pairs - @linked).with_noun("comparison", "comparisons")} can't be made"
        }
      </h2>
      <div class="bar"><div style.width="{@linked * 100 / @all_pairs}%"></div></div>
      <p>
        "Shared blocks link {@linked.with_commas()} of "
        "{@all_pairs.with_noun("pair", "pairs")} of varieties."
      </p>
    }
  </div>
}
