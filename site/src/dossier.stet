// One requirement's evidence, traced from its tests through the modules to the changes.
import icons { Icon }
import widgets/dialog
import ./badges { StatusBadge }
import ./board { Verdict }
import ./build_scroller { BuildScroller }
import ./evidence
import ./lifeline { BuildScale, Lifeline, LifelineKey }
import ./logbook
import ./mission { Change, Requirement, Test }
import ./modules
import ./must_prove { MustProveSwitch }
import ./reruns
import ./review
import ./wording

pub view Dossier(verdict: Verdict) {
  requirement = verdict.requirement

  <dialog.Sheet
    side={:right}
    class="dossier"
    aria-label="Evidence for {requirement.id}"
    on.close={review.close_requirement()}
  >
    <div class="pages">
      <header>
        <hgroup>
          <p>"{requirement.id} · {requirement.subsystem.label} · {requirement.priority.label}"</p>
          <h2>{requirement.title}</h2>
        </hgroup>
        <button class="icon ghost" aria-label="Close" on.click={review.close_requirement()}>
          <Icon name={icons.x}/>
        </button>
      </header>
      <div class="finding" data-status={verdict.status.name}>
        <div><StatusBadge status={verdict.status}/>" on build {review.build}"</div>
        <p>{advice(requirement)}</p>
      </div>
      <MustProveSwitch requirement={requirement}/>
      for test in requirement.tests { <TestCard test={test}/> }
      if not requirement.tests.is_empty() { <LifelineKey/> }
    </div>
  </dialog.Sheet>
}

view TestCard(test: Test) {
  live found = evidence.of_test(logbook.records, test, review.build)

  <section class="test-card">
    <div class="row">
      <h3>"{test.id()} {test.title} " <small>"{test.hours} h"</small></h3>
      <span class="end"><StatusBadge status={@found.status()}/></span>
    </div>
    <p class="history">{wording.history_of(@found)}</p>
    <BuildScroller><BuildScale/><Lifeline test={test}/></BuildScroller>
    for change in @found.missed { <MissedChange test={test} change={change}/> }
  </section>
}

view MissedChange(test: Test, change: Change) {
  chain = modules.route(logbook.records.uses, test.exercises, change.touches)
    else panic("a test misses only the changes that reach it")

  <div class="missed">
    <p><b>{change.title}</b> <small>" {change.id}, build {change.build}"</small></p>
    <p class="chain">
      "{test.id()} exercises "
      for at, module in chain key at {
        if at > 0 { ", which uses " }
        <code class.touched={at == chain.size - 1}>{module}</code>
      }
    </p>
  </div>
}

fn advice(requirement: Requirement) -> Text {
  match reruns.outlook(logbook.records, requirement, review.build, logbook.set_aside) {
    :proven => "Each of its tests last passed after the latest change that it depends on."
    :has_no_tests => "No test has been written for it, so no rerun can prove it."
    :needs_fix(test) =>
      "{test.id()} failed, and nothing that it depends on has changed since. It needs a fix first."
    :set_aside(test) => "It needs a pass of {test.id()}, which you have set aside."
    :restorable(needs) => {
      names = needs.map(test => test.id()).join(" and ")
      "Passing {names} would prove it, in {needs.sum(test => test.hours)} h on the rig."
    }
  }
}
