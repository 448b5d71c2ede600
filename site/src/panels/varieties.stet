// The list of varieties, and how the layout treats each one.
import fields
import extra/data_table { column }
import ../chip { EntryChip }
import ../rules/plot { Entry, block_name }
import ../rules/survey { Exposure, Tally }
import ../rules/trial { Variety }
import ../state/saved
import ./spares { Spares }
import ./variety_forms { AddButton, EditVariety }

pub data Row { entry: Entry, name: Text, plots: Int, blocks: Text, edge: Int, wet: Int }
pub Row is fields.Fields

fn row_for(variety: Variety, tally: Tally) -> Row {
  Row {
    entry: variety.entry,
    name: variety.name,
    plots: tally.plots.size,
    blocks: tally.distinct_blocks().map(block => block_name(block)).join(" "),
    edge: tally.edge.count,
    wet: tally.wet.count,
  }
}

pub view Varieties() {
  var editing: Variety? = none

  <AddButton label="Add varieties"/>
  <Spares/>
  if not saved.trial.varieties.is_empty() {
    <small class="muted">"Pick a name to edit it, or to mark it as a standard."</small>
  }
  <VarietyTable on.pick={@editing = saved.trial.variety(value)}/>

  // Another tab may remove the variety, and even give its number to a new one.
  if @editing is some(variety) and saved.trial.varieties.has(variety) {
    <EditVariety key={variety.entry} variety={variety} on.close={@editing = none}/>
  }
}

view VarietyTable(on.pick: Entry) {
  live rows = saved.trial.varieties.map(it => row_for(it, saved.survey.tally(it.entry)))
  live columns = [
    column("name", "Variety"),
    column("blocks", "Blocks", sortable: false, width: 68),
    column("plots", "Plots", width: 52, numeric: true),
    column("edge", "Edge", width: 52, numeric: true),
    column("wet", "Wet", width: 52, numeric: true),
  ]
  live table = data_table.table(@rows, row => "{row.entry}", @columns, is_paged: false)

  <div class="variety-table">
    <data_table.Table
      table={@table}
      label="Varieties in the trial"
      empty="There are no varieties yet."
      cards={false}
    >
      view cell(row, field) {
        tally = saved.survey.tallies.get(row.entry) else return
        match field {
          "name" => <button
            class="plain"
            aria-label="Edit {row.name}"
            on.click={on.pick(row.entry)}
          >
            <EntryChip entry={row.entry}/>
            <span class="name">{row.name}</span>
          </button>
          "edge" => <ExposedCount exposure={tally.edge}/>
          "wet" => <ExposedCount exposure={tally.wet}/>
          else => "{@table.cell_text(row, field)}"
        }
      }
    </data_table.Table>
  </div>
}

view ExposedCount(exposure: Exposure) {
  if exposure.excess() > 0 {
    <strong class="badge danger" data-tip="More than its share">
      "{exposure.count}"<span class="sr-only">" (crowded)"</span>
    </strong>
  } else {
    "{exposure.count}"
  }
}
