// The tabs under the charts.
import widgets/tabs
import ./code_map { CodeMap }
import ./plan_panel { PlanPanel }
import ./requirement_table { RequirementTable }
import ./test_table { TestTable }

table Detail   | label: Str {
  reruns       | "Reruns"
  requirements | "Requirements"
  tests        | "Tests"
  modules      | "Modules"
}

pub view Details() {
  var shown = Detail.reruns

  <section class="panel card details" aria-label="Details">
    <tabs.Tabs
      id="details"
      aria-label="Details"
      items={Detail.all}
      selected={@shown}
      on.select={@shown = value}
    >
      view label(detail) { {detail.label} }
    </tabs.Tabs>
    <tabs.Panel id="details">
      match @shown {
        :reruns => <PlanPanel/>
        :requirements => <RequirementTable/>
        :tests => <TestTable/>
        :modules => <CodeMap/>
      }
    </tabs.Panel>
  </section>
}
