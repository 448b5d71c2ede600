// Offers a fresh layout of the whole trial, and shows it before anything is changed.
import icons { Icon }
import widgets/dialog
import widgets/toasts
import ../rules/clearing { Clearing }
import ../rules/fresh { Draw, max_draw }
import ../rules/obstacles { obstacle_to }
import ../rules/preview { Preview }
import ../state/saved
import ./afresh_stage { Stage, offers_box, prospect_of, search_for_layout, stage_of }
import ./layout_preview { LayoutPreview }
import ./layout_wording { accepted_notice, bad_draw_note, explain_obstacle, too_large_note }

var is_open = false

live obstacle = obstacle_to(Clearing(saved.trial))

pub view AfreshButton() {
  <button on.click={@is_open = true}><Icon name={icons.dices}/>"Lay out afresh"</button>
  if @is_open { <AfreshDialog on.close={@is_open = false}/> }
}

// Points to a fresh layout where swaps fall short, unless that couldn't place any plant either.
pub view AfreshHint(on.follow) {
  if @obstacle is not none { return }
  <p class="afresh-hint">
    "Swaps can't mend everything. "
    <button
      class="link"
      on.click={
        on.follow()
        @is_open = true
      }
    >
      "Try a fresh layout"
    </button>
  </p>
}

fn random_draw() -> Draw { 1 + Random.below(max_draw) }

view AfreshDialog(on.close) {
  var draw: Draw? = random_draw()
  var is_ticked = false
  var searched = Stage.working

  live prospect = prospect_of(saved.trial, @is_ticked)
  live stage = stage_of(@prospect, @draw, @searched)

  task search {
    restart on @prospect, @draw

    @searched = :working
    :possible(clearing) = copy @prospect else return
    @searched = await search_for_layout(clearing, @draw else return)
  }

  fn accept(shown: Preview) {
    saved.replace_field(shown.start, shown.laid_out.field)

    // If another tab got in first, this stays open and starts again.
    if saved.trial != shown.laid_out { return }
    toasts.show(accepted_notice(shown))
    on.close()
  }

  <div class="afresh">
    <dialog.Dialog aria-label="A fresh layout" on.close={on.close()}>
      <h2>"A fresh layout"</h2>
      if @stage is not :impossible(_) {
        <DrawForm draw={edit @draw} is_ticked={edit @is_ticked}/>
      }
      <Answer stage={@stage}/>
      <footer class="controls">
        <button on.click={on.close()}>"Close"</button>
        if @stage is :ready(shown) {
          <button class="primary" on.click={accept(shown)}>"Accept this layout"</button>
        }
      </footer>
    </dialog.Dialog>
  </div>
}

// In a form, a number that's refused stays in its box, to be corrected.
view DrawForm(edit draw: Draw?, edit is_ticked: Bool) {
  <form class="draw" on.submit={}>
    <label>"Draw number" <input inputmode="numeric" value={edit @draw}/></label>
    <button type="button" on.click={@draw = random_draw()}>"Draw again"</button>
    if offers_box(saved.trial) {
      <label class="leave">
        <input type="checkbox" checked={edit @is_ticked}/>
        "Leave standards where they are"
      </label>
    }
  </form>
}

view Answer(stage: Stage) {
  match stage {
    :impossible(it) => <p class="refusal">{explain_obstacle(saved.trial, it)}</p>
    :bad_draw => <p class="refusal alert danger" role="alert">{bad_draw_note}</p>
    :standards_refused(it) => <p class="refusal" role="alert">
      {explain_obstacle(saved.trial, it)}
    </p>
    :working => <p aria-busy="true">"Laying out…"</p>
    :too_large => <p class="refusal">{too_large_note}</p>
    :ready(preview) => <LayoutPreview preview={preview}/>
  }
}
