import widgets/toasts
import widgets/tooltips
import ./header { Header }
import ./keys
import ./map/legend { Legend }
import ./map/map { FieldMap }
import ./toolbox { Toolbox }

view Page() {
  <div class="app" on.keydown={keys.press(event)}>
    <Header/>
    <main>
      <Toolbox/>
      <section class="field" aria-label="Field">
        <FieldMap/>
        <Legend/>
      </section>
    </main>
    <toasts.ToastList/>
    <tooltips.Tooltips/>
  </div>
}
