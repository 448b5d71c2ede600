// Offers a fresh layout of the whole trial, and shows it before anything is changed.
import icons { Icon }
import widgets/dialog
import widgets/toasts
import ../map/still { StillMap }
import ../rules/clearing { Clearing, Staying, movable_standards }
import ../rules/fresh { Draw, max_draw }
import ../rules/obstacles { Obstacle, obstacle_to }
import ../rules/plot { block_name }
import ../rules/preview { Preview }
import ../rules/reach { full_search_plots }
import ../rules/trial { Trial }
import ../state/saved
import ./background { in_background }
import ./wording { layout_warnings }

var is_open = false

live obstacle = obstacle_to(Clearing(saved.trial))

pub view AfreshButton() {
  <button on.click={@is_open = true}><Icon name={icons.dices}/>"Lay out afresh"</button>
  if @is_open { <AfreshDialog on.close={@is_open = false}/> }
}

// Points to a fresh layout where swaps fall short, unless that couldn't place any plant either.
pub view AfreshHint(on.follow) {
  if @obstacle is not none { return }
  <p class="afresh-hint">
    "Swaps can't mend everything. "
    <button
      class="link"
      on.click={
        on.follow()
        @is_open = true
      }
    >
      "Try a fresh layout"
    </button>
  </p>
}

fn random_draw() -> Draw { 1 + Random.below(max_draw) }

type Progress = working | too_large | ready(Preview)

view AfreshDialog(on.close) {
  var draw: Draw? = random_draw()
  var is_ticked = false
  var progress = Progress.working

  // Another tab may take the standards away while the box is ticked.
  live is_offered = movable_standards(saved.trial) > 0
  live staying: Staying = if @is_offered and @is_ticked {
    :established_and_standards
  } else {
    :established
  }

  live clearing = Clearing(saved.trial, staying: @staying)
  live standards_obstacle: Obstacle? = if @staying == :established {
    none
  } else {
    obstacle_to(@clearing)
  }

  // Nothing can be accepted unless it was made from this trial, just as the form now asks.
  live preview: Preview? = if @progress is :ready(it)
      and it.start == saved.trial
      and it.draw == @draw
      and it.staying == @staying {
    it
  } else {
    none
  }

  task work {
    run while @obstacle is none and @standards_obstacle is none
    restart on @clearing, @draw

    @progress = :working
    number = @draw else return
    @progress = await progress_of(copy @clearing, number)
  }

  fn accept(shown: Preview) {
    saved.replace_field(shown.start, shown.laid_out.field)

    // If another tab got in first, this stays open and starts again.
    if saved.trial != shown.laid_out { return }
    manner = if shown.staying == :established_and_standards { ", round its standards" } else { "" }
    toasts.show("The trial is laid out by draw {shown.draw}{manner}.")
    on.close()
  }

  <div class="afresh">
    <dialog.Dialog aria-label="A fresh layout" on.close={on.close()}>
      <h2>"A fresh layout"</h2>
      if @obstacle is some(it) {
        <p class="refusal">{explain(it, saved.trial)}</p>
      } else {
        // In a form, a number that's refused stays in its box, to be corrected.
        <form class="draw" on.submit={}>
          <label>"Draw number" <input inputmode="numeric" value={edit @draw}/></label>
          <button type="button" on.click={@draw = random_draw()}>"Draw again"</button>
          if @is_offered {
            <label class="leave">
              <input type="checkbox" checked={edit @is_ticked}/>
              "Leave standards where they are"
            </label>
          }
        </form>
        if @draw is none {
          <p class="refusal alert danger" role="alert">
            "Enter a whole number from 1 to {max_draw}."
          </p>
        } else if @standards_obstacle is some(it) {
          <p class="refusal" role="alert">{explain(it, saved.trial)}</p>
        } else if @preview is some(shown) {
          <Outcome preview={shown}/>
        } else if @progress is :too_large {
          <p class="refusal">
            "The page can't work in the background just now, so it can't lay out a field of over "
            "{full_search_plots} usable plots. Reload it when you're online."
          </p>
        } else {
          <p aria-busy="true">"Laying out…"</p>
        }
      }
      <footer>
        <button on.click={on.close()}>"Close"</button>
        if @preview is some(shown) {
          <button class="primary" on.click={accept(shown)}>"Accept this layout"</button>
        }
      </footer>
    </dialog.Dialog>
  </div>
}

// If the page is about to freeze, she can finish typing the number first.
const typing_pause = 400ms

// A short search would give the same draw another layout, so none is tried.
fn progress_of(clearing: Clearing, draw: Draw) -> Progress {
  await in_background(
    clearing.trial.field,
    reach => if reach == :full { Progress.ready(Preview(clearing, draw)) } else { :too_large },
    pause: typing_pause,
  )
}

fn explain(obstacle: Obstacle, trial: Trial) -> Text {
  match obstacle {
    :no_blocks => "A fresh layout plants only in blocks. Draw blocks with the Block tool first."
    :nothing_to_place(:established_and_standards) =>
      "There's nothing to place, since every plant is "
        + "established, or is a standard that's left where it is."
    :no_room(:established_and_standards) =>
      "There's no plot to use, since each one in a block has a "
        + "standard or an established plant, or would mix its block's wet and dry ground."
    :nothing_to_place(:established) =>
      "There's nothing to place, since you have no plant that isn't established."
    :no_room(:established) =>
      "Every plot in a block has an established plant, or would mix its block's wet and "
        + "dry ground. Draw more blocks, or larger ones."
    :mixed_by_standards(block) => "Leaving the standards would keep plants on both wet and dry "
      + "ground in block {block_name(block)}. Move a standard, redraw the block, or untick the box."
    :overplanted_standard(entry) => "{trial.name_of(entry)} has more plots than plants. "
      + "Clear its extra plots, correct its number of plants, or untick the box."
  }
}

view Outcome(preview: Preview) {
  Preview { now, after, .. } = preview

  <dl class="stats figures">
    <Change label="Linked pairs" now={now.linked_pairs} after={after.linked_pairs}/>
    <Change label="Problems" now={now.problems} after={after.problems}/>
  </dl>
  for warning in layout_warnings(now, after) { <p class="alert warning">{warning}</p> }
  if preview.staying == :established_and_standards {
    plants = preview.left_in_place.with_noun(
      "plant of a standard is left where it is",
      "plants of standards are left where they are",
    )

    <p class="left-in-place">"{plants}."</p>
  }
  if not preview.left_out.is_empty() {
    total = preview.left_out.sum(it => it.plants)
    names = preview.left_out.map(it => "{preview.start.name_of(it.entry)} ({it.plants})")
    <p class="left-out">
      "{total.with_noun("plant is", "plants are")} left out for lack of room: {names.join(", ")}."
    </p>
  }
  if preview.passed_over > 0 {
    <p class="passed-over">
      "{preview.passed_over.with_noun("plot is", "plots are")} passed over to keep blocks unmixed."
    </p>
  }
  <StillMap trial={preview.laid_out} label="The map for draw {preview.draw}"/>
}

view Change(label: Str, now: Int, after: Int) {
  <div>
    <dt>{label}</dt>
    <dd>
      <span>{now.with_commas()}<small>" now,"</small></span>
      " "
      <span>{after.with_commas()}<small>" after"</small></span>
    </dd>
  </div>
}
