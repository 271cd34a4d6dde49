// The proposed reruns, with the reason for each and what it helps to prove.
import fields
import icons { Icon }
import extra/data_table { column }
import ./badges { Swatch }
import ./evidence { Status }
import ./logbook
import ./mission { Test }
import ./planning
import ./requirement_links { RequirementLinks }
import ./result_buttons { ResultButtons }
import ./review
import ./wording

data Row { id: Text, test: Test, status: Status, history: Text, helps: List<Text> }
Row is fields.Fields

fn row_for(test: Test) -> Row {
  found = evidence.of_test(logbook.records, test, review.build)
  helps = planning.proposal.restored_through(test).map(prospect => prospect.requirement.id)
  Row { id: test.id(), test, status: found.status(), history: wording.history_of(found), helps }
}

pub view RerunTable() {
  var sort = ""

  live rows = planning.proposal.tests.map(test => row_for(test))
  live columns = [
    column("id", "Rerun", cell_class: "wrap"),
    column("test.hours", "Hours"),
    column("helps", "Helps to prove", cell_class: "wrap", has_data: false),
    column("result", "Record the result", numeric: true, has_data: false),
  ]

  // One page holds the whole plan. With `is_paged: false`, only the rows in view would be drawn.
  live query = data_table.Query { sort: @sort, page_size: @rows.size }
  live table = data_table.table(
    @rows,
    row => row.id,
    @columns,
    @query,
    default_sort: "id",
    on.query: @sort = value.sort,
  )

  <data_table.Table table={@table} label="Proposed reruns" class="reruns">
    view cell(row, field) {
      match field {
        "id" => <Rerun row={row}/>
        "test.hours" => <span class="rerun-hours">"{row.test.hours}"</span>
        "helps" => <RequirementLinks ids={row.helps}/>
        else => <Actions test={row.test}/>
      }
    }
  </data_table.Table>
}

view Rerun(row: Row) {
  <div class="rerun">
    <Swatch status={row.status}/>
    <b>"{row.test.id()} {row.test.title}"</b>
    <small>{row.history}</small>
  </div>
}

view Actions(test: Test) {
  <div class="actions">
    <ResultButtons test={test}/>
    <button
      class="small ghost icon"
      aria-label="Plan without {test.id()}"
      data-tip="Plan without this test"
      on.click={logbook.put_aside(test)}
    >
      <Icon name={icons.ban}/>
    </button>
  </div>
}
