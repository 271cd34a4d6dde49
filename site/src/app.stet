// A release dashboard that shows which requirements still rest on valid test results.
import widgets/tooltips
import ./summary { Summary }
import ./top_bar { TopBar }
import ./trend { Trend }
import ./wall { Wall }

view Page() {
  <div class="app">
    <TopBar/>
    <main class="dashboard">
      <Summary/>
      <div class="charts"><Wall/><Trend/></div>
    </main>
  </div>
  <tooltips.Tooltips/>
}
