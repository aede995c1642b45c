// Every file in the village, for the clerks. Those that need a clerk come first.
import extra/data_table { DataTable, FilterOption }
import ../../share/file { Stage }
import ../../src/files
import ./badges { DueTime, StageBadge }
import ./shell { Shell }

view DocketScreen() at "/docket" in Shell {
  live rows = await Server.files.docket()
  live stages = Stage.all.map(stage => FilterOption { value: stage.name, label: stage.label })
  live columns = [
    data_table.column("address", "Property"),
    data_table.column("applicant", "Applicant"),
    data_table.column("stage", "Stage", options: @stages),
    data_table.column("consents", "Consents", has_data: false),
    data_table.column("due_at", "Answers due"),
    data_table.column("filed_at", "Applied"),
  ]
  live table = data_table.table(@rows, row => row.id, @columns, default_sort: "stage,filed_at")

  <title>"Docket"</title>
  <h1>"Docket"</h1>
  <dl class="stats">
    for stage in [Stage.ready, Stage.ready_to_refer, Stage.naming, Stage.objected, Stage.asking]
        key stage {
      <div><dt>{stage.label}</dt><dd>"{@rows.count(row => row.stage == stage)}"</dd></div>
    }
  </dl>
  <DataTable table={@table} label="Files" empty="Nobody has applied yet.">
    view cell(row, field) {
      match field {
        "address" => <a class="row-link" href="/files/{row.id}">{row.address}</a>
        "stage" => <StageBadge stage={row.stage}/>
        "consents" => if row.tally.needed == 0 {
          "—"
        } else {
          "{row.tally.given} of {row.tally.needed}"
        }
        "due_at" => if row.due_at is some(at) {
          <DueTime at={at} is_overdue={row.is_overdue}/>
        } else {
          "—"
        }
        else => "{@table.cell_text(row, field)}"
      }
    }
  </DataTable>
}
