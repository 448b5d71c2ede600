// The dialogs that add, edit and remove varieties.
import icons { Icon }
import storage
import widgets/toasts
import ../form_dialog { FormDialog }
import ../rules/pasted_list { add_list }
import ../rules/trial { Stock, Variety }
import ../state/saved

// A list takes a while to type, so it outlasts its dialog, and a reload.
live typed_names = storage.slot<Text>("typed-names", "", area: :tab)

pub view AddButton(label: Str) {
  var is_adding = false

  <button on.click={@is_adding = true}><Icon name={icons.plus}/>{label}</button>
  if @is_adding { <AddVarieties on.close={@is_adding = false}/> }
}

view AddVarieties(on.close) {
  var plants: Stock? = 3
  var refusal = ""

  fn add() {
    (list, usual_plants) = (copy @typed_names.value, @plants else return)
    saved.change(trial => add_list(edit trial, list, usual_plants)) catch reason {
      @refusal = reason.message()
      return
    }

    @typed_names.set("")
    on.close()
  }

  <FormDialog
    title="New varieties"
    accept="Add"
    refusal={@refusal}
    on.submit={add()}
    on.close={on.close()}
  >
    <label>
      "Names"
      <textarea
        rows="8"
        required
        autofocus
        placeholder={"Avocet\nBittern, 5"}
        value={@typed_names.value}
        on.input={@typed_names.set(value)}
      ></textarea>
      <small>
        "Put one on each line. A line may end with a comma and its own number of plants."
      </small>
    </label>
    <label>"Plants of each" <input inputmode="numeric" required value={edit @plants}/></label>
  </FormDialog>
}

pub view EditVariety(variety: Variety, on.close) {
  var name: Text = variety.name
  var plants: Stock? = variety.plants
  var is_standard = variety.is_standard
  var refusal = ""

  fn save() {
    (new_name, new_plants, new_mark) = (copy @name, @plants else return, @is_standard)
    saved.change(trial => {
      trial.edit_variety(variety.entry, new_name, new_plants)
      trial.mark_standard(variety.entry, new_mark)
    }) catch reason {
      @refusal = reason.message()
      return
    }

    on.close()
  }

  fn remove() {
    saved.change(trial => trial.remove_variety(variety.entry)) catch reason {
      @refusal = reason.message()
      return
    }

    toasts.show("{variety.name} is off the list and the map. Undo brings it back.")
    on.close()
  }

  <FormDialog
    title="Variety {variety.entry}"
    accept="Save"
    refusal={@refusal}
    on.submit={save()}
    on.close={on.close()}
  >
    <label>"Name" <input required autofocus value={edit @name}/></label>
    <label>"Plants you have" <input inputmode="numeric" required value={edit @plants}/></label>
    <label>
      <input type="checkbox" checked={edit @is_standard}/>
      "A standard, to grow in every block"
    </label>
    <button type="button" class="ghost danger" on.click={remove()}>"Remove this variety"</button>
  </FormDialog>
}
