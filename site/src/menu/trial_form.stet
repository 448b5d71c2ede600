// The dialogs that start a trial, and that rename or resize it.
import unicode
import ../form_dialog { FormDialog }
import ../rules/field { Field, Side }
import ../rules/trial { Name, Refusal, Trial }
import ../state/saved

data NameAndSize { name: Name, rows: Side, columns: Side }

pub fn replacement_warning() -> Text {
  "This takes the place of {saved.trial.name}. To keep that, save it to a file first."
}

pub view NewTrial(on.close) {
  fn start(typed: NameAndSize) {
    field = Field(typed.rows, typed.columns)
    saved.replace_trial(Trial { name: typed.name, varieties: [], field })
    on.close()
  }

  <NameAndSizeForm
    title="Start a new trial"
    accept="Start"
    initial={NameAndSize { name: "My trial", rows: 10, columns: 14 }}
    on.submit={start(value)}
    on.close={on.close()}
  >
    {replacement_warning()}
  </NameAndSizeForm>
}

pub view EditTrial(on.close) {
  var refusal = ""

  fn save(typed: NameAndSize) {
    saved.change(trial => trial.reshape(typed.name, typed.rows, typed.columns)) catch reason {
      @refusal = reason.message()
      return
    }

    on.close()
  }

  field = saved.trial.field
  current = NameAndSize { name: saved.trial.name, rows: field.rows, columns: field.columns }

  // The form starts over if another tab changes these, or saving it would change them back.
  <NameAndSizeForm
    key={current}
    title="Name and size"
    accept="Save"
    initial={current}
    refusal={@refusal}
    on.submit={save(value)}
    on.close={on.close()}
  >
    "Plots are added or cut off at the right and the bottom."
  </NameAndSizeForm>
}

view NameAndSizeForm(
  title: Str,
  accept: Str,
  initial: NameAndSize,
  refusal: Str = "",
  on.submit: NameAndSize,
  on.close,
  children: view(),
) {
  var typed_name: Text = initial.name
  var rows: Side? = initial.rows
  var columns: Side? = initial.columns
  live name = Name.of(unicode.trim(@typed_name))

  fn submit() {
    on.submit(NameAndSize {
      name: @name else return,
      rows: @rows else return,
      columns: @columns else return,
    })
  }

  <FormDialog
    title={title}
    accept={accept}
    refusal={refusal}
    on.submit={submit()}
    on.close={on.close()}
  >
    <label>"Name" <input required autofocus value={edit @typed_name}/></label>
    if @name is none { <small class="danger">{Refusal.bad_name.message()}</small> }
    <label>"Rows" <input inputmode="numeric" required value={edit @rows}/></label>
    <label>"Plots in a row" <input inputmode="numeric" required value={edit @columns}/></label>
    <p class="muted">children()</p>
  </FormDialog>
}
