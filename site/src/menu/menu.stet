// What can be done with the trial as a whole.
import browser
import icons { Icon }
import json
import uploads
import widgets/dialog
import widgets/menus { Menu, MenuItem }
import widgets/toasts
import ../rules/example { example_trial }
import ../rules/trial { Trial }
import ../state/saved
import ./help { Help }
import ./trial_form { EditTrial, NewTrial, replacement_warning }

type Overlay = new_trial | edit_trial | help

pub view TrialMenu() {
  var overlay: Overlay? = none

  <button class="ghost wide-only" on.click={@overlay = :help}>
    <Icon name={icons.book_open}/>"Help"
  </button>
  <button class="ghost wide-only" on.click={@overlay = :new_trial}>
    <Icon name={icons.plus}/>"New trial"
  </button>
  <uploads.FileButton
    class="ghost icon"
    aria-label="Open a trial file"
    data-tip="Open a trial file"
    accept=".json"
    multiple={false}
    on.files={for file in value { open_file(file) }}
  >
    <Icon name={icons.folder_open}/>
  </uploads.FileButton>
  <Menu class="ghost icon" aria-label="More">
    view label() { <Icon name={icons.menu}/> }
    <MenuItem on.click={@overlay = :edit_trial}>"Name and size…"</MenuItem>
    <MenuItem on.click={save_file()}>"Save to a file"</MenuItem>
    <MenuItem on.click={print_map()}>"Print the map"</MenuItem>
    <hr/>
    <MenuItem on.click={@overlay = :new_trial}>"New trial…"</MenuItem>
    <MenuItem on.click={open_trial(example_trial())}>"Open the example"</MenuItem>
    <hr/>
    <MenuItem on.click={@overlay = :help}>"How it works"</MenuItem>
  </Menu>
  match @overlay {
    some(:new_trial) => <NewTrial on.close={@overlay = none}/>
    some(:edit_trial) => <EditTrial on.close={@overlay = none}/>
    some(:help) => <Help on.close={@overlay = none}/>
    none => {}
  }
}

fn save_file() {
  Files.download(File([json.encode(saved.trial)], "{saved.trial.name}.json"))
}

action open_file(file: File) {
  queue if running

  trial = json.try_decode<Trial>(await Files.read_text(file) else "") else {
    toasts.show("That file isn't a trial that this page saved.", kind: :error)
    return
  }

  if trial.shared_name() is some(name) {
    toasts.show("That file has two varieties called {name}, so it wasn't opened.", kind: :error)
    return
  }

  open_trial(trial)
}

// Undo doesn't outlast a reload, so it isn't enough to protect a season's work.
action open_trial(trial: Trial) {
  skip if running

  if await dialog.confirm("Open {trial.name}?", detail: replacement_warning(), accept: "Open") {
    saved.replace_trial(trial)
  }
}

// The menu has to be gone before the page is printed.
action print_map() {
  skip if running

  await next_draw()
  Window.print()
}
