import icons { Icon }
import ../rules/placing { open_plots, place_spares, spare_plants }
import ../state/saved

// Offers to find plots for the plants that have none.
pub view Spares() {
  live spares = spare_plants(saved.trial).size
  live room = open_plots(saved.trial.field).size

  if @spares == 0 { return }
  <div class="spares">
    <p>
      "{@spares.with_noun("plant has", "plants have")} no plot yet. "
      if @room < @spares { "To make more room, draw a block over empty ground." }
    </p>
    if @room > 0 {
      <button class="primary" on.click={scatter()}>
        <Icon name={icons.shuffle}/>
        "Scatter {min(@spares, @room)} over the blocks"
      </button>
    }
  </div>
}

fn scatter() {
  seen = copy saved.trial
  saved.replace_field(seen, place_spares(seen, u32(Random.below(1 << 32))))
}
