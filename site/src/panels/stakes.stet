// The Labels tab, which sets the walk and shows it on the map.
import browser
import icons { Icon }
import ../map/marks { Route }
import ../rules/label_sheet { csv_for_printer, csv_for_spreadsheet, stakes_for }
import ../rules/labels { Corner, Lanes, Walk }
import ../state/saved
import ./stake_sheet { PrintDialog, StakeList }

live stakes = stakes_for(saved.trial)

pub view Stakes() {
  var is_previewing = false

  if @stakes.is_empty() {
    <p class="empty">"Plant some plots, and each will get a label here."</p>
    return
  }

  <WalkChoices walk={saved.trial.walk}/>
  <div class="outputs">
    <button class="primary" on.click={@is_previewing = true}>
      <Icon name={icons.printer}/>
      "Print {@stakes.size.with_noun("label", "labels")}"
    </button>
    <button on.click={download(csv_for_spreadsheet(saved.trial), "labels")}>
      <Icon name={icons.download}/>"Spreadsheet CSV"
    </button>
    <button on.click={download(csv_for_printer(saved.trial), "label printer")}>
      <Icon name={icons.download}/>"Label printer CSV"
    </button>
  </div>
  if @is_previewing {
    <PrintDialog trial_name={saved.trial.name} stakes={@stakes} on.close={@is_previewing = false}/>
  } else {
    <StakeList trial_name={saved.trial.name} stakes={@stakes}/>
  }
}

view WalkChoices(walk: Walk) {
  <div class="halves">
    <label>
      "Start at"
      <select value={walk.start} on.change={saved.change(trial => trial.walk.start = value)}>
        for corner in Corner.all { <option value={corner.name}>{corner.label}</option> }
      </select>
    </label>
    <label>
      "Walk"
      <select value={walk.lanes} on.change={saved.change(trial => trial.walk.lanes = value)}>
        for lanes in Lanes.all { <option value={lanes.name}>{lanes.label}</option> }
      </select>
    </label>
  </div>
}

fn download(text: Str, title: Str) {
  Files.download(File([text], "{saved.trial.name} {title}.csv"))
}

pub view StakesMarks() {
  <Route field={saved.trial.field} stops={@stakes.map(stake => stake.at)}/>
}
