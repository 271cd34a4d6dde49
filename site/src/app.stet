// A release dashboard that shows which requirements still rest on valid test results.
import icons { Icon }
import widgets/tooltips
import ./summary { Summary }
import ./wall { Wall }

view Page() {
  <div class="app">
    <header class="top-bar dark">
      <Icon name={icons.rocket}/>
      <h1>"Test Evidence Gone Stale"</h1>
      <p class="muted wide-only">"Kestrel lunar lander · flight software release board"</p>
    </header>
    <main class="dashboard">
      <Summary/>
      <div class="charts"><Wall/></div>
    </main>
  </div>
  <tooltips.Tooltips/>
}
