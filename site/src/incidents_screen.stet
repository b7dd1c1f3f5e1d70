// Every incident that the user may see, newest first.
import locale
import extra/data_table { DataTable, Query }
import ../../share/allowance { minutes_text }
import ../../src/account
import ../../src/incident_sheet { ShownIncident }
import ./clock
import ./incident_report { ReportIncidentButton }
import ./layout { Shell }
import ./spell_text { details_text, minutes_of, period_text }

view IncidentsScreen(
  edit search: Text = "",
  edit page: Int = 1,
  edit page_size: Int = 25,
) at "/incidents" in Shell {
  live me = await Server.account.me()
  live found =
    await Server.incident_sheet.page(Query { search: @search, page: @page, page_size: @page_size })
  live query = Query { search: @search, page: @page, page_size: @page_size }
  live columns = [
    data_table.column("place", "Place", sortable: false, cell_class: "wrap"),
    data_table.column("cause", "What happened", sortable: false, cell_class: "wrap"),
    data_table.column("period", "When", sortable: false, cell_class: "wrap"),
    data_table.column("length", "Length", sortable: false),
    data_table.column("reported", "Reported", sortable: false, cell_class: "wrap"),
  ]
  live table = data_table.table(
    @found.rows,
    line => line.id,
    @columns,
    @query,
    server_total: @found.total,
    is_loading: @found.query != @query,
    on.query: (@search, @page, @page_size) = (value.search, value.page, value.page_size),
  )

  <title>"Incidents · Time Out of Cold"</title>
  <header>
    <hgroup>
      <h1>"Incidents"</h1><p>"When a room or a truck warms, one report covers the lots in it."</p>
    </hgroup>
    if @me.duties.has(:report_spells) { <ReportIncidentButton label="Report an incident"/> }
  </header>
  <DataTable table={@table} label="Incidents" empty="There are no incidents.">
    view cell(line, field) { <Cell line={line} field={field}/> }
  </DataTable>
}

view Cell(line: ShownIncident, field: Str) {
  match field {
    "place" => {
      <a class="row-link" href="/incidents/{line.id}">{line.place}</a>
      if line.is_sample { <span class="muted">" · sample"</span> }
    }
    "cause" => "{details_text(line.spell)}"
    "period" => "{period_text(line.spell, clock.now)}"
    "length" => if line.is_withdrawn {
      <span class="badge">"Withdrawn"</span>
    } else if line.spell.until is none {
      <span class="badge running">"Running"</span>
    } else {
      "{minutes_text(minutes_of(line.spell, clock.now))}"
    }
    else => "{line.reporter}, {locale.date_time(line.reported)}"
  }
}
