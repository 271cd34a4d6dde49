// A release dashboard that shows which requirements still rest on valid test results.
import widgets/dialog
import widgets/toasts
import widgets/tooltips
import ./changes { Changes }
import ./damage_notice { DamageNotice }
import ./details { Details }
import ./dossier { Dossier }
import ./logbook
import ./presses
import ./review
import ./summary { Summary }
import ./top_bar { TopBar }
import ./trend { Trend }
import ./wall { Wall }

// The board's results and builds can't be brought back once they're gone.
claim before logbook.clear() { dialog.confirm returned true }
claim before logbook.withdraw(_) { dialog.confirm returned true }

// Any other save is of a command, which is proved to leave alone all that it isn't about.
claim never uses Storage.set except [logbook.save, logbook.clear]

view Page() {
  <div class="app" on.mount={presses.drop_second_halves()}>
    <TopBar/>
    <DamageNotice/>
    <main class="dashboard">
      <Summary/>
      <Changes/>
      <div class="charts"><Wall/><Trend/></div>
      <Details/>
    </main>
  </div>
  if review.opened is some(verdict) { <Dossier verdict={verdict}/> }
  <dialog.ConfirmDialog/>
  <toasts.ToastList/>
  <tooltips.Tooltips/>
}
