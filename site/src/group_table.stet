// The selected combinations as a table, to sort and search.
import fields
import unicode
import extra/data_table { DataTable, Query }
import ./bars { RateBar }
import ./combination
import ./dashboard
import ./evidence { Assessed }

// The table sorts and searches by these fields.
data Line {
  id: Size,
  system: Text,
  browser: Text,
  reader: Text,
  task: Text,
  devices: Int,
  testers: Int,
  failed: Int,
  sign_ins: Int,
  standing: Text,
  rate_order: Int,
  asked: Int,
}

Line is fields.Fields

// An unknown rate could be anything, so it sorts above every known one. This is never shown.
const unknown_order = 1001

fn line_for(assessed: Assessed, asked: Int) -> Line {
  group = assessed.group
  Line {
    id: group.id,
    system: group.combination.system,
    browser: group.combination.browser,
    reader: group.combination.reader,
    task: group.combination.task,
    devices: group.devices,
    testers: group.testers,
    failed: group.failed,
    sign_ins: group.sign_ins,
    standing: assessed.standing().label,
    rate_order: assessed.worst_rate() else unknown_order,
    asked,
  }
}

pub view GroupTable() {
  var query = Query { page_size: 10 }

  live columns = [
    data_table.column("system", "System"),
    data_table.column("browser", "Browser"),
    data_table.column("reader", "Card reader"),
    data_table.column("task", "Task"),
    data_table.column("devices", "Devices", searchable: false),
    data_table.column("sign_ins", "Sign-ins", cell_class: "wide-only", searchable: false),
    data_table.column("testers", "Testers", searchable: false),
    data_table.column("failed", "Failed", searchable: false),
    data_table.column("standing", "Evidence", filter: true),
    data_table.column("rate_order", "Failure rate could be", searchable: false),
    data_table.column("asked", "Next wave", searchable: false),
  ]
  live lines =
    dashboard.selected_groups.map(it => line_for(it, dashboard.proposed.asked_of(it.group.id)))
  live table = data_table.table(
    @lines,
    line => "{line.id}",
    @columns,
    @query,
    default_sort: "-devices",
    on.query: @query = value,
  )

  <section class="panel" aria-labelledby="table-title">
    <header>
      <hgroup>
        <h2 id="table-title">
          if dashboard.selected.is_empty() {
            "Every combination"
          } else {
            {dashboard.selected.label()}
          }
        </h2>
        <p>
          "Each rate is a ceiling at {dashboard.confidence.percent}% confidence, from that combination's own testers."
        </p>
      </hgroup>
    </header>
    <DataTable table={@table} label="Combinations" empty="No combination matches the selection.">
      view cell(line, field) {
        assessed = dashboard.groups.get(line.id) else return
        match field {
          "system" => <button
            class="link"
            aria-label="Inspect {assessed.group.combination.label()}"
            on.click={dashboard.inspect(line.id)}
          >
            <Name value={line.system}/>
          </button>
          "browser" | "reader" | "task" => <Name value={@table.cell_text(line, field)}/>
          "standing" => <span class="standing" data-standing={assessed.standing().name}>
            {line.standing}
          </span>
          "rate_order" => <RateBar assessed={assessed}/>
          "devices" => "{line.devices.with_commas()}"
          "sign_ins" => "{line.sign_ins.with_commas()}"
          "testers" => "{line.testers.with_commas()}"
          "failed" => if line.testers > 0 { {line.failed.with_commas()} } else { "–" }
          "asked" => if line.asked > 0 {
            <span class="pin">"+{line.asked.with_commas()}"</span>
          } else {
            "–"
          }
          else => "{@table.cell_text(line, field)}"
        }
      }
    </DataTable>
  </section>
}

// A short name stays on one line. A long one may wrap, but keeps enough room to fit on about two,
// so that no column is squeezed to make way for the others.
view Name(value: Str) {
  live room = min(unicode.display_width(value), 40) * 3 / 5

  <span class="name" class.long={combination.is_long(value)} style.min-width="min({@room}ch, 25vw)">
    {value}
  </span>
}
