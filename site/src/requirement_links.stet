// Requirements' ids, each of which opens its evidence sheet.
import ./review

pub view RequirementLinks(ids: [Text]) {
  <span class="requirement-links">
    for verdict in review.verdicts if ids.has(verdict.requirement.id) key verdict.requirement.id {
      requirement = verdict.requirement
      <button
        class="requirement-link plain"
        class.critical={requirement.priority == :critical}
        data-tip="{requirement.title} ({requirement.priority.name})"
        on.click={review.open_requirement(requirement)}
      >
        {requirement.id}
      </button>
    }
  </span>
}
