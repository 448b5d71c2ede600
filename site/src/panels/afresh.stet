// Offers a fresh layout of the whole trial, and shows it before anything is changed.
import icons { Icon }
import widgets/dialog
import widgets/toasts
import ../map/still { StillMap }
import ../rules/clearing { Clearing, Staying, movable_standards }
import ../rules/fresh { Draw, max_draw }
import ../rules/obstacles { Obstacle, obstacle_to }
import ../rules/preview { Preview }
import ../state/saved
import ./background { in_background }
import ./layout_wording {
  accepted_notice, bad_draw_note, explain_obstacle, layout_warnings, left_in_place_note,
  left_out_note, passed_over_note, too_large_note,
}

var is_open = false

live obstacle = obstacle_to(Clearing(saved.trial))

pub view AfreshButton() {
  <button on.click={@is_open = true}><Icon name={icons.dices}/>"Lay out afresh"</button>
  if @is_open { <AfreshDialog on.close={@is_open = false}/> }
}

// Points to a fresh layout where swaps fall short, unless that couldn't place any plant either.
pub view AfreshHint(on.follow) {
  if @obstacle is not none { return }
  <p class="afresh-hint">
    "Swaps can't mend everything. "
    <button
      class="link"
      on.click={
        on.follow()
        @is_open = true
      }
    >
      "Try a fresh layout"
    </button>
  </p>
}

fn random_draw() -> Draw { 1 + Random.below(max_draw) }

type Progress = working | too_large | ready(Preview)

view AfreshDialog(on.close) {
  var draw: Draw? = random_draw()
  var is_ticked = false
  var progress = Progress.working

  // Another tab may take the standards away while the box is ticked.
  live is_offered = movable_standards(saved.trial) > 0
  live staying: Staying = if @is_offered and @is_ticked {
    :established_and_standards
  } else {
    :established
  }

  live clearing = Clearing(saved.trial, staying: @staying)
  live standards_obstacle: Obstacle? = if @staying == :established {
    none
  } else {
    obstacle_to(@clearing)
  }

  // Nothing can be accepted unless it was made from this trial, just as the form now asks.
  live preview: Preview? = if @progress is :ready(it)
      and it.start == saved.trial
      and it.draw == @draw
      and it.staying == @staying {
    it
  } else {
    none
  }

  task work {
    run while @obstacle is none and @standards_obstacle is none
    restart on @clearing, @draw

    @progress = :working
    number = @draw else return
    @progress = await progress_of(copy @clearing, number)
  }

  fn accept(shown: Preview) {
    saved.replace_field(shown.start, shown.laid_out.field)

    // If another tab got in first, this stays open and starts again.
    if saved.trial != shown.laid_out { return }
    toasts.show(accepted_notice(shown))
    on.close()
  }

  <div class="afresh">
    <dialog.Dialog aria-label="A fresh layout" on.close={on.close()}>
      <h2>"A fresh layout"</h2>
      if @obstacle is some(it) {
        <p class="refusal">{explain_obstacle(saved.trial, it)}</p>
      } else {
        // In a form, a number that's refused stays in its box, to be corrected.
        <form class="draw" on.submit={}>
          <label>"Draw number" <input inputmode="numeric" value={edit @draw}/></label>
          <button type="button" on.click={@draw = random_draw()}>"Draw again"</button>
          if @is_offered {
            <label class="leave">
              <input type="checkbox" checked={edit @is_ticked}/>
              "Leave standards where they are"
            </label>
          }
        </form>
        if @draw is none {
          <p class="refusal alert danger" role="alert">
            {bad_draw_note}
          </p>
        } else if @standards_obstacle is some(it) {
          <p class="refusal" role="alert">{explain_obstacle(saved.trial, it)}</p>
        } else if @preview is some(shown) {
          <Outcome preview={shown}/>
        } else if @progress is :too_large {
          <p class="refusal">
            {too_large_note}
          </p>
        } else {
          <p aria-busy="true">"Laying out…"</p>
        }
      }
      <footer>
        <button on.click={on.close()}>"Close"</button>
        if @preview is some(shown) {
          <button class="primary" on.click={accept(shown)}>"Accept this layout"</button>
        }
      </footer>
    </dialog.Dialog>
  </div>
}

// If the page is about to freeze, she can finish typing the number first.
const typing_pause = 400ms

// A short search would give the same draw another layout, so none is tried.
fn progress_of(clearing: Clearing, draw: Draw) -> Progress {
  await in_background(
    clearing.trial.field,
    reach => if reach == :full { Progress.ready(Preview(clearing, draw)) } else { :too_large },
    pause: typing_pause,
  )
}

view Outcome(preview: Preview) {
  Preview { now, after, .. } = preview

  <dl class="stats figures">
    <Change label="Linked pairs" now={now.linked_pairs} after={after.linked_pairs}/>
    <Change label="Problems" now={now.problems} after={after.problems}/>
  </dl>
  for warning in layout_warnings(now, after) { <p class="alert warning">{warning}</p> }
  if preview.left_in_place > 0 { <p class="left-in-place">{left_in_place_note(preview)}</p> }
  if not preview.left_out.is_empty() { <p class="left-out">{left_out_note(preview)}</p> }
  if preview.passed_over > 0 { <p class="passed-over">{passed_over_note(preview)}</p> }
  <StillMap trial={preview.laid_out} label="The map for draw {preview.draw}"/>
}

view Change(label: Str, now: Int, after: Int) {
  <div>
    <dt>{label}</dt>
    <dd>
      <span>{now.with_commas()}<small>" now,"</small></span>
      " "
      <span>{after.with_commas()}<small>" after"</small></span>
    </dd>
  </div>
}
