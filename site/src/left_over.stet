// What the plan leaves unproven, and why.
import icons { Icon }
import ./logbook
import ./planning
import ./requirement_links { RequirementLinks }
import ./wording

pub view LeftOver() {
  live by_reason = planning.left_over.group_by(prospect => wording.of_outlook(prospect.outlook))
  live set_aside = logbook.records.tests.filter(test => logbook.set_aside.has(test.number))

  if not @by_reason.is_empty() {
    <div class="left-over">
      <h3>"Still unproven with this plan: {planning.left_over.size}"</h3>
      <dl>
        for words, prospects in @by_reason {
          <dt>{words}</dt>
          <dd><RequirementLinks ids={prospects.map(prospect => prospect.requirement.id)}/></dd>
        }
      </dl>
    </div>
  }
  if not @set_aside.is_empty() {
    <div class="row set-aside">
      <span class="muted">"Planning without"</span>
      for test in @set_aside {
        <button
          class="small"
          aria-label="Bring back {test.id()}"
          on.click={logbook.bring_back(test)}
        >
          "{test.id()} {test.title}"
          <Icon name={icons.x}/>
        </button>
      }
    </div>
  }
}
