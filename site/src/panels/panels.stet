// The tabs beside the map. Each may also draw its own marks on the map.
import widgets/tabs
import ./checks { Checks, ChecksMarks }
import ./compare { Compare, CompareMarks }
import ./stakes { Stakes, StakesMarks }
import ./varieties { Varieties }

table Panel | label: Str {
  checks    | "Checks"
  compare   | "Compare"
  varieties | "Varieties"
  labels    | "Labels"
}

var shown = Panel.checks

pub view Panels() {
  <section class="panels" aria-label="Reports">
    <tabs.Tabs
      id="panels"
      aria-label="Reports"
      items={Panel.all}
      selected={@shown}
      on.select={@shown = value}
    >
      view label(panel) { {panel.label} }
    </tabs.Tabs>
    <tabs.Panel id="panels">
      match @shown {
        :checks => <Checks/>
        :compare => <Compare/>
        :varieties => <Varieties/>
        :labels => <Stakes/>
      }
    </tabs.Panel>
  </section>
}

pub view PanelMarks() {
  match @shown {
    :checks => <ChecksMarks/>
    :compare => <CompareMarks/>
    :varieties => {}
    :labels => <StakesMarks/>
  }
}
