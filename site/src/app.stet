// The page: the tank, with its controls and its tally below.
import widgets/tooltips
import ./panels/stage { Stage }
import ./panels/tally { Tally }
import ./panels/throwing { Throwing }

view Page() {
  <main class="dark">
    <Stage/>
    <div class="dock">
      <div class="controls"><Throwing/></div>
      <Tally/>
    </div>
    <tooltips.Tooltips/>
  </main>
}
