import icons { Icon }
import ./menu/menu { TrialMenu }
import ./rules/example { example_trial }
import ./state/saved

pub view Header() {
  <header>
    <img src="/icon.svg" alt=""/>
    <hgroup>
      <p>"Hop Trial Field Layout"</p>
      <h1>{saved.trial.name}</h1>
    </hgroup>
    if saved.trial.name == example_trial().name {
      <p class="welcome" class.spent={saved.trial != example_trial()}>
        "This is an example, with mistakes to find. Try a swap, or start your own."
      </p>
    }
    <div class="buttons">
      <button
        class="ghost icon"
        aria-label="Undo"
        data-tip="Undo"
        disabled={not saved.can_undo}
        on.click={saved.step_back()}
      >
        <Icon name={icons.undo_2}/>
      </button>
      <button
        class="ghost icon"
        aria-label="Redo"
        data-tip="Redo"
        disabled={not saved.can_redo}
        on.click={saved.step_forward()}
      >
        <Icon name={icons.redo_2}/>
      </button>
      <TrialMenu/>
    </div>
  </header>
  if saved.is_unreadable {
    <p class="alert warning" role="alert">
      "The trial that was saved in this browser can't be read, so this is the example."
    </p>
  }
}
