// The labels themselves, on the screen and on paper.
import widgets/dialog
import ../map/geometry { hue_of }
import ../rules/label_sheet { Stake }

// While a dialog is open, it's printed in place of the page.
pub view PrintDialog(trial_name: Str, stakes: [Stake], on.close) {
  <div class="preview">
    <dialog.Dialog aria-label="Stake labels" on.close={on.close()}>
      <div class="row controls">
        <p>"Cut along the lines, and stack them from stake 1."</p>
        <button on.click={on.close()}>"Close"</button>
        <button class="primary" autofocus on.click={Window.print()}>"Print"</button>
      </div>
      <StakeList trial_name={trial_name} stakes={stakes}/>
    </dialog.Dialog>
  </div>
}

pub view StakeList(trial_name: Str, stakes: [Stake]) {
  <ol class="stakes" aria-label="Labels in walking order">
    for stake in stakes {
      <li style.--hue={hue_of(stake.entry)}>
        <b class="entry">"{stake.entry}"</b>
        <b class="name">{stake.name}</b>
        <span class="place">"{stake.block}, {stake.address}"</span>
        <small>"{stake.number} · {trial_name}"</small>
      </li>
    }
  </ol>
}
