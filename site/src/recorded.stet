// The results that the board has recorded, each of which can be taken back, and the way to start
// over.
import icons { Icon }
import widgets/dialog
import ./badges { RunSwatch }
import ./logbook
import ./rig { Result }
import ./wording

pub view Recorded() {
  if not logbook.is_fresh {
    <div class="recorded" tabindex="-1">
      <div class="row">
        if not logbook.results.is_empty() {
          <h3>"Your results, from {logbook.results.sum(it => it.hours)} h on the rig"</h3>
        }
        <button class="small ghost end" on.click={await start_over()}>"Start over"</button>
      </div>
      // Results have no ids, and two can be equal. So the rows start afresh when the list changes,
      // or a button that has the focus would become another result's.
      if not logbook.results.is_empty() {
        <ul key={logbook.results}>
          for at, result in logbook.results key at { <Entry result={result} at={at}/> }
        </ul>
      }
    </div>
  }
}

view Entry(result: Result, at: Int) {
  run = result.run
  words = wording.of_run(run)

  <li>
    <RunSwatch run={run}/>
    <span class="entry">{words}</span>
    <button
      class="small ghost icon"
      aria-label="Take back {words}"
      data-tip="Take it back, and return its {result.hours} h"
      on.click={logbook.take_back(result, at)}
    >
      <Icon name={icons.undo_2}/>
    </button>
  </li>
}

fn start_over() {
  detail = "This forgets the builds that you added, your results, your hours, your “Must prove” "
    + "marks, the tests that you set aside and any notice of damage."
  if await dialog.confirm(
    "Start over?",
    detail: detail,
    accept: "Forget them",
    is_destructive: true,
  ) {
    logbook.clear()
  }
}
