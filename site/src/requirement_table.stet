// Every requirement in view, to search and sort.
import fields
import extra/data_table { DataTable, column }
import ./badges { StatusBadge }
import ./board { Verdict }
import ./evidence { Status }
import ./mission { Priority, Requirement }
import ./review

data Row {
  id: Text,
  title: Text,
  priority: Priority,
  status: Status,
  tests: Text,
  requirement: Requirement,
}

Row is fields.Fields

fn row_for(verdict: Verdict) -> Row {
  Verdict { requirement, status } = verdict
  tests = requirement.tests.map(test => test.id()).join(", ")
  Row {
    id: requirement.id,
    title: requirement.title,
    priority: requirement.priority,
    status,
    tests,
    requirement,
  }
}

pub view RequirementTable() {
  live columns = [
    column("id", "Id"),
    column("title", "Requirement", cell_class: "wrap"),
    column("priority", "Priority", options: Priority.all.map(it => option(it.name, it.label))),
    column("status", "Status", options: Status.all.map(it => option(it.name, it.label))),
    column("tests", "Tests"),
  ]
  live table = data_table.table(review.in_view.map(row_for), row => row.id, @columns)

  <DataTable table={@table} label="Requirements" empty="No requirement matches these filters.">
    view cell(row, field) {
      match field {
        "title" => <button class="link" on.click={review.open_requirement(row.requirement)}>
          {row.title}
        </button>
        "priority" => "{row.priority.label}"
        "status" => <StatusBadge status={row.status}/>
        "tests" => if row.tests.is_empty() { "None written" } else { {row.tests} }
        else => "{row.id}"
      }
    }
  </DataTable>
}

fn option(value: Str, label: Str) -> data_table.FilterOption {
  data_table.FilterOption { value, label }
}
