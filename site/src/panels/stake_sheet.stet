// The labels themselves, on the screen and on paper.
import widgets/dialog
import ../map/geometry { hue_of }
import ../rules/labels { Label }
import ../rules/plot { block_name }
import ../rules/trial { Trial }

// While a dialog is open, it's printed in place of the page.
pub view PrintDialog(trial: Trial, labels: [Label], on.close) {
  <div class="preview">
    <dialog.Dialog aria-label="Stake labels" on.close={on.close()}>
      <div class="row controls">
        <p>"Cut along the lines, and stack them from stake 1."</p>
        <button on.click={on.close()}>"Close"</button>
        <button class="primary" autofocus on.click={Window.print()}>"Print"</button>
      </div>
      <StakeList trial={trial} labels={labels}/>
    </dialog.Dialog>
  </div>
}

pub view StakeList(trial: Trial, labels: [Label]) {
  <ol class="stakes" aria-label="Labels in walking order">
    for i, label in labels {
      block = if label.block is some(it) { "Block {block_name(it)}" } else { "No block" }
      <li style.--hue={hue_of(label.plant.entry)}>
        <b class="entry">"{label.plant.entry}"</b>
        <b class="name">{trial.name_of(label.plant.entry)}</b>
        <span class="place">"{block}, {trial.field.address(label.at)}"</span>
        <small>"Stake {i + 1} of {labels.size} · {trial.name}"</small>
      </li>
    }
  </ol>
}
