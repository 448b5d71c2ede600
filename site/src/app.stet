import widgets/dialog
import widgets/toasts
import widgets/tooltips
import ./double_click { drop_second_halves }
import ./header { Header }
import ./keys
import ./map/key { PrintedKey }
import ./map/legend { Legend }
import ./map/map { FieldMap }
import ./panels/panels { PanelMarks, Panels }
import ./toolbox { Toolbox }

view Page() {
  <div class="app" on.mount={drop_second_halves()} on.keydown={keys.press(event)}>
    <Header/>
    <main>
      <Toolbox/>
      <section class="field" aria-label="Field">
        <FieldMap><PanelMarks/></FieldMap>
        <Legend/>
      </section>
      <Panels/>
    </main>
    <dialog.ConfirmDialog/>
    <toasts.ToastList/>
    <tooltips.Tooltips/>
  </div>

  // This is outside the rest, so that on paper it can run on past the first sheet.
  <PrintedKey/>
}
