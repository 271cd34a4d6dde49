// The tests behind the requirements in view, each with its history and a way to record a result.
import fields
import extra/data_table { column }
import ./badges { StatusBadge }
import ./build_scroller { BuildScroller }
import ./evidence { Status }
import ./kestrel
import ./lifeline { BuildScale, Lifeline, LifelineKey }
import ./logbook
import ./mission { Test }
import ./result_buttons { ResultButtons }
import ./review

data Row { name: Text, test: Test, status: Status }
Row is fields.Fields

fn row_for(test: Test) -> Row {
  status = evidence.of_test(logbook.records, test, review.build).status()
  Row { name: "{test.id()} {test.title}", test, status }
}

pub view TestTable() {
  live tests = logbook.records.tests.filter(
    test => review.in_view.any(it => test.is_among(it.requirement.tests))
  )
  live rows = @tests.map(test => row_for(test))
  live columns = [
    column("name", "Test", width: 220),
    column("status", "Status", width: 116),
    column("test.hours", "Hours", width: 80),
    column("history", "History", has_data: false),
    column("result", "Record a result", width: 156, numeric: true, has_data: false),
  ]

  // With added builds each history may scroll by itself, so one header can't number them all.
  live header_has_scale = logbook.latest == kestrel.latest_build
  live table =
    data_table.table(@rows, row => row.name, @columns, default_sort: "name", is_paged: false)

  <p class="note">
    "A result is for build {review.build}, and can be taken back under Reruns. "
    "The rig has {logbook.hours_left} h left."
  </p>
  <LifelineKey/>
  <data_table.Table
    table={@table}
    label="Tests"
    class="tests pin-first"
    empty="No test matches these filters."
  >
    view header(index, column) {
      if column.field == "history" and @header_has_scale {
        <th scope="col" aria-label="History, by build"><BuildScale/></th>
      } else {
        <data_table.Header table={@table} index={index} column={column}/>
      }
    }
    view cell(row, field) {
      match field {
        "name" => <span class="test-name">{row.name}</span>
        "test.hours" => "{row.test.hours}"
        "status" => <StatusBadge status={row.status}/>
        "history" => <BuildScroller>
          // A phone has cards, with no header to number the builds.
          <div class.narrow-only={@header_has_scale}><BuildScale/></div>
          <Lifeline test={row.test}/>
        </BuildScroller>
        else => <div class="results"><ResultButtons test={row.test}/></div>
      }
    }
  </data_table.Table>
}
