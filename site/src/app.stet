// The page: the tank, with its controls and its tally below.
import widgets/tabs
import widgets/tooltips
import ./copying { BrowserCopying, Copying }
import ./panels/painting { Painting }
import ./panels/questions { Questions }
import ./panels/setting { Setting }
import ./panels/stage { Stage }
import ./panels/tally { Tally }
import ./panels/throwing { Throwing }
import ./session
import ./world { Mode }

with Copying = BrowserCopying {}

view Page() {
  <main class="dark">
    <Stage/>
    <div class="dock">
      <div class="controls">
        <tabs.Tabs
          id="modes"
          aria-label="Mode"
          items={Mode.all}
          selected={session.shown.mode}
          on.select={session.send(:enter(value))}
        >
          view label(mode) { {mode.label} }
        </tabs.Tabs>
        <tabs.Panel id="modes">
          match session.shown.mode {
            :throwing => <Throwing/>
            :painting => <Painting/>
            :challenge => <Questions/>
            :setting => <Setting/>
          }
        </tabs.Panel>
      </div>
      <Tally/>
    </div>
    <tooltips.Tooltips/>
  </main>
}
