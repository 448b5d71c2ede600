// The list of problems. One is open at a time, and the map points it out.
import icons { Icon }
import ../map/marks { Outline, Tie }
import ../rules/field { Swap }
import ../rules/findings { Finding, Problem, find_problems }
import ../rules/reach { Reach }
import ../rules/survey { Survey }
import ../rules/swaps { Suggestion, after_swaps, suggest }
import ../rules/trial { Trial }
import ../state/saved
import ./afresh { AfreshButton, AfreshHint }
import ./background { in_background }
import ./plan { PlanButton }
import ./problem_wording { explanation, headline }
import ./spares { Spares }
import ./suggestions { SwapSummary }
import ./swap_wording { no_swap_note, partial_search_note }
import ./verdict { Verdict }

data Search { trial: Trial, finding: Finding, reach: Reach, found: List<Suggestion> }

fn Search.new(trial: Trial, finding: Finding, reach: Reach) -> Search {
  Search { trial, finding, reach, found: suggest(trial, Survey(trial), finding, 2, reach: reach) }
}

var chosen: Problem? = none
var is_folded = false
var pointed_at: Swap? = none
var last_search: Search? = none

live findings = find_problems(saved.trial, saved.survey)

// Once the chosen problem is mended, the most serious one opens in its place.
live open_finding: Finding? = if @is_folded {
  none
} else {
  @findings.first_where(it => it.problem == @chosen) else @findings.first()
}

// What a swap says is only true of the trial that it was found for.
live current_search: Search? = if @last_search is some(it)
    and it.trial == saved.trial
    and it.finding == @open_finding {
  it
} else {
  none
}

live suggestions: List<Suggestion> = @current_search?.found else []

live drawn_swap: Swap? =
  (@suggestions.first_where(it => it.swap == @pointed_at) else @suggestions.first())?.swap

fn make_swap(swap: Swap) {
  seen = copy saved.trial
  saved.replace_field(seen, after_swaps(seen.field, [swap]))
}

fn toggle(problem: Problem) {
  @is_folded = @open_finding?.problem == problem
  @chosen = problem
}

pub view Checks() {
  <Verdict/>
  <Spares/>
  if @findings.is_empty() and saved.trial.varieties.size > 1 {
    <p class="all-clear">
      <Icon name={icons.circle_check}/>
      "No variety is crowded onto the edge or wet ground, or always beside the same neighbor."
    </p>
  }
  if @findings.any(it => it.problem.calls_for_swap()) { <PlanButton/> }
  <AfreshButton/>
  <ul class="findings" aria-label="Problems" tabindex="-1">
    for finding in @findings key finding.problem { <FindingItem finding={finding}/> }
  </ul>
}

view FindingItem(finding: Finding) {
  live is_open = @open_finding == finding

  <li class.open={@is_open}>
    <button class="plain headline" aria-expanded={@is_open} on.click={toggle(finding.problem)}>
      <ProblemIcon problem={finding.problem}/>
      {headline(saved.trial, finding)}
    </button>
    if @is_open {
      <div class="details">
        <p class="explanation">{explanation(saved.trial, finding)}</p>
        if finding.problem.calls_for_swap() {
          <Suggestions finding={finding}/>
        } else {
          <AfreshHint/>
        }
      </div>
    }
  </li>
}

view Suggestions(finding: Finding) {
  task search {
    restart on saved.trial, finding

    trial = copy saved.trial
    asked = copy finding
    @last_search = await in_background(trial.field, reach => Search(trial, asked, reach))
  }

  if @current_search is none {
    <p class="looking" aria-busy="true">"Looking for swaps…"</p>
    return
  }

  reach = @current_search?.reach else return

  if @suggestions.is_empty() {
    <p class="no-swap">{no_swap_note(reach)}</p>
    <AfreshHint/>
  } else if reach == :short {
    <p class="partial">{partial_search_note}</p>
  }
  for i, suggestion in @suggestions key suggestion.swap {
    <div
      class="suggestion"
      class.drawn={suggestion.swap == @drawn_swap}
      on.pointerenter={@pointed_at = suggestion.swap}
      on.focusin={@pointed_at = suggestion.swap}
    >
      <SwapSummary trial={saved.trial} suggestion={suggestion}/>
      <button class="small" aria-label="Make swap {i + 1}" on.click={make_swap(suggestion.swap)}>
        "Swap"
      </button>
    </div>
  }
}

view ProblemIcon(problem: Problem) {
  match problem {
    :unplanted(_) | :overplanted(_) => <Icon name={icons.sprout}/>
    :cut_off(_) => <Icon name={icons.unlink}/>
    :unblocked | :mixed_block(_) => <Icon name={icons.layout_dashboard}/>
    :missing_standard(_) => <Icon name={icons.star}/>
    :crowded(_, :wet) => <Icon name={icons.droplets}/>
    :crowded(_, :edge) => <Icon name={icons.wind}/>
    :same_neighbor(_, _) => <Icon name={icons.magnet}/>
  }
}

pub view ChecksMarks() {
  if @open_finding is some(finding) {
    <Outline field={saved.trial.field} plots={finding.plots} tone={:trouble}/>
  }
  if @drawn_swap is some(swap) {
    <Tie field={saved.trial.field} from={swap.from} to={swap.to}/>
  }
}
