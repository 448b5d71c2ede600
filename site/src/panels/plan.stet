// A whole list of swaps, to read through before any of them is made.
import icons { Icon }
import widgets/dialog
import ../rules/figures { Figures }
import ../rules/reach { Reach }
import ../rules/swaps { Suggestion, after_swaps, dug, plan_swaps }
import ../rules/trial { Trial }
import ../state/saved
import ./afresh { AfreshHint }
import ./background { in_background }
import ./suggestions { SwapSummary }
import ./swap_wording { partial_search_note, plan_ending, plan_opening }

pub view PlanButton() {
  var is_open = false

  <button on.click={@is_open = true}>
    <Icon name={icons.wand_sparkles}/>"Suggest swaps for all"
  </button>
  if @is_open { <PlanDialog on.close={@is_open = false}/> }
}

data Plan { start: Trial, reach: Reach, steps: List<Suggestion>, outcome: Figures }

fn Plan.new(start: Trial, reach: Reach) -> Plan {
  steps = plan_swaps(start, reach: reach)
  field = after_swaps(start.field, steps.map(it => it.swap))
  Plan { start, reach, steps, outcome: Figures(Trial { ..start, field }) }
}

fn Plan.after(self, step_count: Int) -> Trial {
  claim if 0 <= step_count <= @steps.size {
    result.field == dug(@start.field, @steps[..step_count].map(it => it.swap))
  }

  Trial { ..@start, field: after_swaps(@start.field, @steps[..step_count].map(it => it.swap)) }
}

view PlanDialog(on.close) {
  var plan: Plan? = none

  // Another tab may change the trial while this is open.
  task search {
    restart on saved.trial

    @plan = none
    start = copy saved.trial
    @plan = await in_background(start.field, reach => Plan(start, reach))
  }

  fn accept(found: Plan) {
    saved.replace_field(found.start, found.after(found.steps.size).field)
    on.close()
  }

  <dialog.Dialog aria-label="Suggested swaps" on.close={on.close()}>
    <h2>"Suggested swaps"</h2>
    match @plan {
      none => <p aria-busy="true">"Looking for swaps…"</p>
      some(found) => {
        <Steps plan={found}/>
        <p class="outcome">{plan_ending(found.start, found.outcome)}</p>
        if found.outcome.problems > 0 { <AfreshHint on.follow={on.close()}/> }
      }
    }
    <footer class="controls">
      <button on.click={on.close()}>"Close"</button>
      if @plan is some(found) and not found.steps.is_empty() {
        <button class="primary" on.click={accept(found)}>
          "Make {found.steps.size.with_noun("swap", "swaps")}"
        </button>
      }
    </footer>
  </dialog.Dialog>
}

view Steps(plan: Plan) {
  if plan.reach == :short { <p>{partial_search_note}</p> }
  <p>{plan_opening(plan.steps.size)}</p>
  if plan.steps.is_empty() { return }
  <ol tabindex="0" aria-label="Swaps, in order">
    for done, step in plan.steps key done {
      <li><SwapSummary trial={plan.after(done)} suggestion={step}/></li>
    }
  </ol>
}
