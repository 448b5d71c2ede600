import ./map/map { FieldMap, Legend }
import ./rules/example { example_trial }

const trial = example_trial()

view Page() {
  <div class="app">
    <main>
      <section class="field" aria-label="Field">
        <FieldMap field={trial.field}/>
        <Legend/>
      </section>
    </main>
  </div>
}
