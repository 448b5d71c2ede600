// The list of problems. One is open at a time, and the map points it out.
import icons { Icon }
import ../map/marks { Outline }
import ../rules/findings { Finding, Problem, find_problems }
import ../state/saved
import ./verdict { Verdict }
import ./wording { explanation, headline }

var chosen: Problem? = none
var is_folded = false

live findings = find_problems(saved.trial, saved.survey)

// Once the chosen problem is mended, the most serious one opens in its place.
live open_finding: Finding? = if @is_folded {
  none
} else {
  @findings.first_where(it => it.problem == @chosen) else @findings.first()
}

fn toggle(problem: Problem) {
  @is_folded = @open_finding?.problem == problem
  @chosen = problem
}

pub view Checks() {
  <Verdict/>
  if @findings.is_empty() and saved.trial.varieties.size > 1 {
    <p class="all-clear">
      <Icon name={icons.circle_check}/>
      "No variety is crowded onto the edge or wet ground, or always beside the same neighbor."
    </p>
  }
  <ul class="findings" aria-label="Problems" tabindex="-1">
    for finding in @findings key finding.problem { <FindingItem finding={finding}/> }
  </ul>
}

view FindingItem(finding: Finding) {
  live is_open = @open_finding == finding

  <li class.open={@is_open}>
    <button class="plain headline" aria-expanded={@is_open} on.click={toggle(finding.problem)}>
      <ProblemIcon problem={finding.problem}/>
      {headline(saved.trial, finding)}
    </button>
    if @is_open {
      <div class="details">
        <p class="explanation">{explanation(saved.trial, finding)}</p>
      </div>
    }
  </li>
}

view ProblemIcon(problem: Problem) {
  match problem {
    :unplanted(_) | :overplanted(_) => <Icon name={icons.sprout}/>
    :cut_off(_) => <Icon name={icons.unlink}/>
    :unblocked | :mixed_block(_) => <Icon name={icons.layout_dashboard}/>
    :crowded(_, :wet) => <Icon name={icons.droplets}/>
    :crowded(_, :edge) => <Icon name={icons.wind}/>
    :same_neighbor(_, _) => <Icon name={icons.magnet}/>
  }
}

pub view ChecksMarks() {
  if @open_finding is some(finding) {
    <Outline field={saved.trial.field} plots={finding.plots} tone={:trouble}/>
  }
}
