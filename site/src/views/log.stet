// Every handover that has been recorded.
import fields
import time { Date }
import extra/data_table { DataTable }
import ../app { Layout }
import ../rules/handovers { Handover }
import ../state
import ../words

// Handovers are only ever added, so their positions number them for good.
data Row { number: Int, on: Date, item: Text, from: Text, to: Text }
pub Row is fields.Fields

fn rows_for(handovers: [Handover]) -> List<Row> {
  var rows = List<Row>()
  for number, it in reverse handovers {
    rows.push(Row { number, on: it.on, item: it.item_name, from: it.from_name, to: it.to_name })
  }

  rows
}

view Log() at "/handovers" in Layout {
  live columns = [
    data_table.column("item", "Item"),
    data_table.column("from", "From"),
    data_table.column("to", "To"),
    data_table.column("on", "Date"),
  ]
  live rows = rows_for(state.register.handovers)
  live table = data_table.table(@rows, row => "{row.number}", @columns)

  <title>"Handovers · Hand-Me-Downs"</title>
  <header>
    <hgroup>
      <h1>"Handovers"</h1>
      <p>"The plan changes as the children grow. This record of what happened doesn’t."</p>
    </hgroup>
  </header>
  <DataTable table={@table} label="Handovers" empty="Nothing has changed hands yet.">
    view cell(row, field) {
      if field == "on" { {words.date(row.on)} } else { "{@table.cell_text(row, field)}" }
    }
  </DataTable>
}
